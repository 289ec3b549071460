# Rolling Cutter Layout
A full-screen terminal program for laying out biscuit shapes on a cutting roller.
