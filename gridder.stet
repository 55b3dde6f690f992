// Turns the magnetometer readings from a back-and-forth walk into the rows of a map.

pub module

must only panic explicitly

import ./pace

pub type Reading = pace.Reading
