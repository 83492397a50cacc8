Chypre base at 8% in Jojoba, for Body oil: 30.00 g, weighed to 0.01 g

  Ingredient          Weigh  Scale reads
  Bergamot           1.73 g       1.73 g
  Spice base         0.58 g       2.31 g
  Oakmoss absolute   0.03 g       2.34 g
  Rose otto          0.06 g       2.40 g
  Jojoba            27.60 g      30.00 g

  Restricted          Level  Limit    Used
  eugenol           0.2052%   0.3%   68.4%
  methyl eugenol    0.0043%  0.01%   42.3%
  geraniol          0.0440%     1%    4.4%
  citral            0.0424%   0.6%    7.1%
  Oakmoss absolute  0.1000%   0.1%  100.0%

Declared, but with no limit: limonene.

Binds first: Oakmoss absolute, which comes from
  Oakmoss absolute  0.1000%

Strongest for this batch: 8.3%.

PASS: every limit is kept.
