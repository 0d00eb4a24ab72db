# mutualfit
A Stet package that ranks pairs from two sides, such as mentors and students, by how well each meets the other's wishes.
