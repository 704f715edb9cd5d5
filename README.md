# Wages Sent Home From Sea

A crewing pay service that divides seafarers' monthly wages among their relatives. It's an HTTP API
on Postgres. SPEC.md is the brief, and NOTES.md has the rules.
