import browser
import icons { Icon }
import ../desk
import ./tool { Tool }

pub view UnreadableSave() {
  text = desk.unreadable_save else return

  <div class="unreadable" role="alert">
    <p>
      <b>"Your saved chapter couldn't be read."</b>
      " The page opened on the sample instead. You can download what was stored."
    </p>
    <button on.click={Files.download(File([text], "saved-chapter.json"))}>
      <Icon name={icons.download}/>"Download it"
    </button>
    <Tool icon={icons.x} label="Dismiss this notice" on.click={desk.dismiss_unreadable_save()}/>
  </div>
}
