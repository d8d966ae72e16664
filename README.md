# Seed Laboratory Ring Test

An HTTP service that compares laboratories' sealed results on matching seed samples. SPEC.md says
what it's for, and NOTES.md has its rules.
