// The limits of a route that may read millions of rows.
import server/http

// Other requests are served during `database.read`. With a `time_limit`, `cpu` isn't a total, and
// only limits each stretch outside the read, such as taking a large reply from it.
pub const limits = http.Options { time_limit: 30s, cpu: 5s, memory: 1 << 30 }
