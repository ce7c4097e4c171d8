# Conflicting Claims on a Tango

A library and a small command that divide performance royalties. SPEC.md has the brief, and NOTES.md
has the rules.
