expect scope(Filter {}) == "All regions · All channels · All categories"

expect scope(Filter { regions: Region.all, channels: Channel.all, categories: Category.all })
  == "Northeast, South, Midwest, West · Online, Own shops, Grocery, Wholesale · "
    + "Single origins, Blends, Tea, Cold brew, Brewing gear"
