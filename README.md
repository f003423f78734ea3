# Font Proofing Stream

A TCP server that runs sample text through a draft font's rules. SPEC.md describes it.
