# Demo Byte Budget

An HTTP service that divides a tiny program's size limit among the people who make it. SPEC.md has the brief.
