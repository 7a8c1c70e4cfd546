
1139785448 14279 20 2 5417
