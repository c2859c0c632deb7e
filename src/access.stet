// Who may do what. Anyone may join, which makes them a buyer. The auctioneer admits the growers,
// so that nobody gets more turns at the early places by making more accounts.

pub const buyer_role = 0
pub const grower_role = 1

// Routes that take `http.Staff` are the auctioneer's, whose account comes from the settings.
pub const auctioneer_role = 2
