# The Next Room to Clean

An HTTP service that runs one hotel's housekeeping queue. SPEC.md describes it.
