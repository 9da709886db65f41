# Doorstep Notes

An HTTP service that turns drivers' private tips into approved delivery notes. SPEC.md describes it.
