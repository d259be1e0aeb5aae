# onebuild

Folds a burst of rebuild requests into one run and at most one follow-up, using two file locks and no daemon.
