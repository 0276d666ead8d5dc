# Probe dispersion capacity estimator

A UDP responder that estimates a path's narrowest link from trains of probes. See SPEC.md.

    stet build
    tmp/main --listen 127.0.0.1:9000
