# noise
Gradient and cellular noise in one to four dimensions, combined through recipes.
