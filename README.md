# The Morning Flower Catalog

An HTTP service, written in Stet, that publishes a flower auction's running order. So far the
auctioneer can list the kinds of flower.
