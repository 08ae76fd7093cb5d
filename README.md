# Referendum petition certification

An HTTP service that takes petition sheets through voter matching, second review and appeal.
