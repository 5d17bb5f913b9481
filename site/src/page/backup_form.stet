// The dialog for taking a backup, and for bringing one back.
import icons { Icon }
import uploads
import widgets/dialog
import ./files

pub view BackupForm(on.close) {
  <dialog.Dialog aria-label="Backups" on.close={on.close()}>
    <h2>"Backups"</h2>
    <div class="stack">
      <p>
        "Everything is kept in this browser, and nothing is sent anywhere. Clearing the browser's data erases it, so keep a backup."
      </p>
      <button class="primary" on.click={files.download_backup()}>
        <Icon name={icons.download}/>"Download a backup of all shops"
      </button>
      <uploads.DropZone class="empty" on.files={files.restore_backup(value)}>
        <p>"Drop a backup here to add its shops. Those that you have now stay as they are."</p>
        <uploads.FileButton accept=".json" multiple={false} on.files={files.restore_backup(value)}>
          "Choose a backup"
        </uploads.FileButton>
      </uploads.DropZone>
      <div class="row"><button class="end" on.click={on.close()}>"Close"</button></div>
    </div>
  </dialog.Dialog>
}
