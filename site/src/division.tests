expect [4, 5, 7, 8].map(it => divide_half_up(it, 3)) == [1, 2, 2, 3]
expect [-5, -1, 1, 5].map(it => divide_half_up(it, 2)) == [-2, 0, 1, 3]
