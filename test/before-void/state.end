
3515127399 7312 14 2 3861
