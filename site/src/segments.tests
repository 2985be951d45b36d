import ./helpers { filter_of }
import ./kestrel { Category, Channel, Region }
import ./sample

expect scope(Filter {}, sample.names) == "All regions · All channels · All categories"

expect scope(
  filter_of(regions: Region.all, channels: Channel.all, categories: Category.all),
  sample.names,
)
  == "Northeast, South, Midwest, West · Online, Own shops, Grocery, Wholesale · "
    + "Single origins, Blends, Tea, Cold brew, Brewing gear"
