# changeover

Picks the cleaning or setup steps needed between consecutive jobs, from rules about what each leaves behind and what later ones can't tolerate.
