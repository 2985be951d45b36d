expect [listed([]), listed(["a"]), listed(["a", "b"]), listed(["a", "b", "c"])]
  == ["", "a", "a and b", "a, b and c"]
