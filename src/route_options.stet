// Limits that routes in several files need, in place of the server's defaults.
import server/http

// Reading a month's labels can take longer than the default allows, if it has millions of spans.
pub const large_month = http.Options { cpu: 5s }
