part of fitting
