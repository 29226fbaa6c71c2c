# The Hiring Season

A recruiting game, served over HTTP. SPEC.md describes it. `stet build` writes the server to tmp/main.
