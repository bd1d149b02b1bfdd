#reminders { max-width: none }
#reminders [role=status] { align-self: center }
