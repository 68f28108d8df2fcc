// The desk's buttons for trying it out with made-up customers.
import icons { Icon }
import ../../src/desk { Overview }
import ../../src/samples

pub view SampleControls(overview: Overview) {
  if overview.has_samples {
    <button on.click={await Server.samples.remove()}>"Remove the samples"</button>
  } else if overview.approved.is_empty() {
    <button on.click={await Server.samples.load()}>
      <Icon name={icons.sparkles}/>"Load sample customers"
    </button>
  }
}
