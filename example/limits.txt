# These limits are made up. Use the ones that apply to all your products.
limit 0.5% eugenol
limit 0.01% methyl eugenol
limit 2% geraniol
limit 0.6% citral
limit 0.1% Oakmoss absolute
