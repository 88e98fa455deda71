# thinpool
A storage pool that promises volumes more room than it has. SPEC.md describes it, and NOTES.md lists its rules.
