// What a notice is about. Visitors can pick one to narrow the list.
pub type Topic = council | roads | waste | planning | schools | leisure | care | housing
