// Who may do what. Anyone may join, and the auctioneer's account comes from the settings.

// Routes that take `http.Staff` are the auctioneer's.
pub const auctioneer_role = 2
