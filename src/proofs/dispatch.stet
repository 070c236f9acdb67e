// The steps behind job_promises.stet's claims.
part of dispatch

// Some report is in the entry, and a report only joins a job at the report that began it.
proof fn begins_a_job(all: [Pothole], radius: Length, firsts: [Size], entry: Entry) {
  require entry.gathers(firsts), entry.reports.size > 0
  require every i in 0..firsts.size { jobs.is_placed(all, radius, firsts, i) }

  claim firsts[entry.first] == entry.first
}
