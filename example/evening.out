Evening: 30.00 g, weighed to 0.01 g

  Ingredient     Weigh  Scale reads
  Chypre base   2.48 g       2.48 g
  Spice base    0.62 g       3.10 g
  Rose otto     0.06 g       3.16 g
  Jojoba       26.84 g      30.00 g

  Restricted          Level  Limit   Used
  eugenol           0.4305%   0.5%  86.1%
  methyl eugenol    0.0085%  0.01%  84.7%
  geraniol          0.0879%     2%   4.4%
  citral            0.0459%   0.6%   7.7%
  Oakmoss absolute  0.0996%   0.1%  99.6%

Declared, but with no limit: limonene.

Binds first: Oakmoss absolute, which comes from
  Chypre base  0.0996%

Room for more Rose otto: 0.02 g on top of the batch. Any more breaks the limit for methyl eugenol.

PASS: every limit is kept.
