# breaker

A circuit breaker for media streams, as a Stet package. SPEC.md says what it has to do.
