# Cleaning Crew Day Builder

An HTTP service that builds each cleaning crew's day from a company's bookings. SPEC.md describes it.
