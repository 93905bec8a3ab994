// How long a request may take, where the server's usual limit is too short.
import server/http

// For a route that may look at every post, as to fill one page of a narrowed list, or may deliver
// a whole region's in one change.
pub const long = http.Options { cpu: 10s, time_limit: 60s }
