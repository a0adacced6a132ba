# Defect or Extra Work

An HTTP service that takes an app agency's deliveries through client acceptance. See SPEC.md.
