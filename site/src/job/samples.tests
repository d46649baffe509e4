import ../fitting/fitting { fit_all }

fn is_ready(job: Job) -> Bool { job.fresh_layout().verdict().is_ready() }

test "every sample can be fitted, and only the cabochons need to be" {
  for sample in Sample.all {
    expect is_ready(sample.job()) == (sample != :cabochons)
    expect is_ready(fit_all(sample.job()))
  }
}
