# gridtotals
A library for C that computes how much of each grid cell a zone covers, summarizes grids by zone, and spreads a district's homes over the cells where homes can stand.
