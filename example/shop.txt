# The compositions here are made up too.
scale 0.01 g

material Rose otto
  density 0.86 g/ml
  contains 15-22% geraniol
  contains 0.5-1.5% eugenol
  contains 0.8-2% methyl eugenol
  contains <1% citral

material Clove bud
  density 1.05 g/ml
  contains 72-88% eugenol
  contains <0.1% methyl eugenol

material Bergamot
  density 0.875 g/ml
  contains 0.2-0.7% citral
  contains 30-45% limonene

material Oakmoss absolute
  contains nothing restricted

material Jojoba
  density 0.865 g/ml
  contains nothing restricted

# The supplier has sent no data for this.
material Market amber

blend Spice base
  1 ml Clove bud
  9 ml Jojoba

blend Chypre base
  6 g Bergamot
  2 g Spice base
  0.1 g Oakmoss absolute
  0.2 g Rose otto

blend Evening
  4 g Chypre base
  1 g Spice base
  0.1 ml Rose otto
  50 ml Jojoba

blend Souk
  1 g Market amber
  9 g Evening
