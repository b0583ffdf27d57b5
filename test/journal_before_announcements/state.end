
786496400 4056 13 2 3687
