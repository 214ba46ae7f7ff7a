# Acoustic Tag Detection Exchange

An HTTP service that routes underwater tag detections to the research projects that tagged the
animals. SPEC.md describes it.
