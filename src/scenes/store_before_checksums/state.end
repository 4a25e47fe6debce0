
385026856 5016 8 2 1692
