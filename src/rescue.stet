// How the ground supplies a page that a recovering computer can't get from its peers.
import ./crew { Id }
import ./pages { Page }

pub data Upload { to: Id, page_number: Size, page: Page }
