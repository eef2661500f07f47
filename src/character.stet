// What sets the three rivals apart.
import ./bargain { Greed }
import ./road { Place }
import ./sale { Seller }

// A rival starts at `home`, where buses queue for one of the lights, and goes back there when they
// have nothing to do.
pub table Character | seller: Seller | home: Place | greed: Greed {
  mansa             | :mansa         | 17          | 65
  kofi              | :kofi          | 54          | 75
  tunde             | :tunde         | 39          | 55
}
