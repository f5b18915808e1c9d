# Waiting for the Wind

A majority game among kapok trees, played in a terminal. SPEC.md has the brief.
