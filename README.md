# That Happened to Me

A terminal game about twins of ninety who trade memories like cards. SPEC.md has the brief, and
NOTES.md the rules.
