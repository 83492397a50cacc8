// The books that several of this folder's files use. Each ends with a line break, so that a test
// can add lines to it.

// The materials that the books share. Only Clove bud has anything restricted, and Market amber has
// no data.
pub const shelf = """
  material Clove bud
    density 1.05 g/ml
    contains 72-88% eugenol
  material Jojoba
    density 0.865 g/ml
    contains nothing restricted
  material Orris
    density 0.8 g/ml
    contains nothing restricted
  material Ambrette
    contains nothing restricted
  material Cedar
    contains nothing restricted
  material Sandalwood
    contains nothing restricted
  material Market amber

  """

// The scale is coarse, so Spice passes or fails by the size of its batch. Its formula comes last,
// so that a test can add an ingredient.
pub const spice = shelf + """
  scale 0.05 g
  limit 0.5% eugenol
  blend Spice
    1 ml clove bud
    0.01 g ambrette
    200 g jojoba

  """

// Carnation fails and Light passes, by the eugenol in their base.
pub const carnation = shelf + """
  scale 0.01 g
  limit 0.5% eugenol
  blend Spice base
    1 ml Clove bud
    9 ml Jojoba
  blend Carnation
    3 g Spice base
    7 g Jojoba
  blend Light
    1 g Spice base
    29 g Jojoba

  """

// Blends to dilute, and to make for one of `products`.
pub const concentrates = shelf + """
  scale 0.01 g
  limit 0.01% methyl eugenol
  limit 1% eugenol
  material Rose otto
    density 0.8 g/ml
    contains 15-22% geraniol
    contains 0.8-2% methyl eugenol
  material Clove macerate
    contains 0.5-1.2% eugenol
  blend Spice
    1 g Clove bud
    0.5 ml Rose otto
    8.6 g Cedar
  blend Woods
    1 g Rose otto
    79 g Cedar
  blend Light spice
    1 g Spice
    19 g Jojoba

  """

pub const products = """
  product Body oil
    allows 2% geraniol
    allows 0.5% Eugenol
    allows 0.02% methyleugenol
  product Lip balm
    allows 0.3% eugenol
    allows 2% Spice

  """

// Blends with lines that round to nothing in a small batch.
pub const trials = shelf + """
  scale 0.01 g
  limit 5% eugenol
  blend Trial
    5 g Clove bud
    0.1 g Ambrette
    94.9 g Cedar
  blend Spice
    20 g Clove bud
    0.2 g Ambrette
    0.25 ml Orris
    79.6 g Cedar
  blend Twins
    0.2 g Ambrette
    49.9 g Sandalwood
    49.9 g Cedar
  blend Layered
    0.35 g Orris
    39.65 g Trial
    60 g Jojoba

  """
