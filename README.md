# Home Cluster Event Timeline

An HTTP service that orders events from small computers with unreliable clocks. SPEC.md describes it.
