# Broiler flock settlement
An HTTP service where chicken growers and processing plants record flocks, and a manager settles
each week's pay. SPEC.md describes it.
