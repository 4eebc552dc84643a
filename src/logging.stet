// The worker's log, which goes to standard error.
import system

// `Log.line` alone would put quotes around the news.
pub fn log(news: Str) { Log.line(system.unquoted_line(news)) }
