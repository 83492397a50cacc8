# blend

Traces restricted substances through nested perfume blends. SPEC.md says what it will do.
