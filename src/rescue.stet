// How the ground supplies a page that a recovering computer can't get from its peers.
import ./crew { Id }
import ./pages { Page }

// Asks for pages as they were at a checkpoint.
pub data Request { sequence: Int, page_numbers: List<Size> }

pub data Upload { to: Id, page_number: Size, page: Page }
