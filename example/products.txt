# These figures are made up too.
product Body oil
  allows 0.3% eugenol
  allows 1% geraniol

product Lip balm
  allows 0.1% eugenol
  allows 0.5% Spice base
