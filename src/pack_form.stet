// The pack, while it's being typed.
import ./layout { PerPack }

pub data OutOfRange { shape: Size }

// `typed` has the text for each shape, in order.
pub data PackForm { typed: List<Text> }

pub fn PackForm.of(pack: [PerPack]) -> PackForm { PackForm { typed: pack.map(count => "{count}") } }

pub fn PackForm.pack(self) -> List<PerPack> {
  var pack = List<PerPack>()
  for shape, text in @typed {
    number = text.trim().to_int() else fail OutOfRange { shape }
    pack.push(PerPack.of(number) else fail OutOfRange { shape })
  }

  pack
}

test "a pack comes back from its form" (pack: List<PerPack>) {
  expect PackForm.of(pack).pack() == pack
}

test "each shape needs a whole number from 0 to 99" {
  form = PackForm { typed: ["0", " 99 ", each("", "2.5", "-1", "100")] }
  expect form.pack() fails OutOfRange { shape: 2 }
}
