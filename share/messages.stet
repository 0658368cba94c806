// How many messages each side can write about one session or payment. Each has its own allowance,
// so that neither can silence the other by using it up.
pub const max_messages_each = 20
