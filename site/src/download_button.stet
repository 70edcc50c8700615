import browser
import icons { Icon }
import ../../src/agenda

pub view DownloadButton(id: Text) {
  <button class="ghost" on.click={await download_shifts(id)}>
    <Icon name={icons.calendar_plus}/>"Download my shifts"
  </button>
}

fn download_shifts(id: Text) {
  text = await Server.agenda.calendar_file(id)
  Files.download(File([text], "shifts.ics"))
}
