{
  "deps/extra/data_table/data_table.Say.table_search: Search": "搜尋",
  "deps/extra/data_table/data_table.Say.table_filter: Filter by {column}": "依{column}篩選",
  "deps/extra/data_table/data_table.Say.table_filter_in_use: Filter by {column} ({count, number})": "依{column}篩選（{count, number}）",
  "deps/extra/data_table/data_table.Say.table_yes: Yes": "是",
  "deps/extra/data_table/data_table.Say.table_no: No": "否",
  "deps/extra/data_table/data_table.Say.table_number: {n, number}": "{n, number}",
  "deps/extra/data_table/data_table.Say.table_reset: Reset": "重設",
  "deps/extra/data_table/data_table.Say.table_columns: Columns": "欄位",
  "deps/extra/data_table/data_table.Say.table_resize: Resize {column}": "調整{column}的寬度",
  "deps/extra/data_table/data_table.Say.table_sort: Sort by": "排序",
  "deps/extra/data_table/data_table.Say.table_unsorted: Default order": "預設順序",
  "deps/extra/data_table/data_table.Say.table_ascending: {column}, ascending": "{column}，遞增",
  "deps/extra/data_table/data_table.Say.table_descending: {column}, descending": "{column}，遞減",
  "deps/extra/data_table/data_table.Say.table_sort_rank: {column}, sort {rank, number}": "{column}，第 {rank, number} 排序",
  "deps/extra/data_table/data_table.Say.table_blank: (blank)": "（空白）",
  "deps/extra/data_table/data_table.Say.table_loading: Loading…": "載入中…",
  "deps/extra/data_table/data_table.Say.table_no_rows: Nothing here yet": "還沒有資料",
  "deps/extra/data_table/data_table.Say.table_no_matches: No results": "找不到結果",
  "deps/extra/data_table/data_table.Say.table_no_matches_hint: Try other words, or fewer filters.": "請換個關鍵字，或減少篩選條件。",
  "deps/extra/data_table/data_table.Say.table_clear_filters: Clear filters": "清除篩選",
  "deps/extra/data_table/data_table.Say.table_select_row: Select {row}": "選取{row}",
  "deps/extra/data_table/data_table.Say.table_select_page: Select all rows shown": "選取顯示的每一列",
  "deps/extra/data_table/data_table.Say.table_select_all: Select all {total, number}": "選取全部 {total, number} 筆",
  "deps/extra/data_table/data_table.Say.table_selected: {count, number} of {total, number} selected": "已選取 {count, number} 筆，共 {total, number} 筆",
  "deps/extra/data_table/data_table.Say.table_clear_selection: Clear selection": "取消選取",
  "deps/extra/data_table/data_table.Say.table_showing: {first, number}–{last, number} of {total, number}": "第 {first, number}–{last, number} 筆，共 {total, number} 筆",
  "deps/extra/data_table/data_table.Say.table_page_size: Rows per page": "每頁筆數",
  "deps/extra/data_table/pagination.Say.pagination_pages: Pages": "頁次",
  "deps/extra/data_table/pagination.Say.pagination_page: Page {page, number}": "第 {page, number} 頁",
  "deps/extra/data_table/pagination.Say.pagination_number: {page, number}": "{page, number}",
  "deps/extra/data_table/pagination.Say.pagination_previous: Previous page": "上一頁",
  "deps/extra/data_table/pagination.Say.pagination_next: Next page": "下一頁",
  "site/src/entries.Say.days_away: {count, plural, =0 {Today} =1 {Tomorrow} other {In # days}}": "{count, plural, =0 {今天} =1 {明天} other {# 天後}}",
  "site/src/entries.Say.years_on: {count, plural, one {# year on} other {# years on}}": "{count, plural, other {# 週年}}",
  "site/src/follow_switch.Say.follow: Follow {name}": "關注{name}",
  "site/src/home_screen.Say.coming_up: {household}: coming up": "{household}的近期日程",
  "site/src/home_screen.Say.table_ends: The temple's month table stops on {date}, so nothing later is listed.": "本廟的月份表只到{date}，之後的日子暫不列出。",
  "site/src/household_screen.Say.remove: Remove {name}": "移除{name}",
  "site/src/household_screen.Say.remove_question: Remove {name} from the household?": "要將{name}移出家戶嗎？",
  "site/src/invitation_cards.Say.invited: {person} ({address}) has invited you to join.": "{person}（{address}）邀請您加入。",
  "site/src/invitation_cards.Say.join: Join {household}": "加入{household}",
  "site/src/invitation_cards.Say.withdraw: Withdraw the invitation to {address}": "撤回給 {address} 的邀請",
  "site/src/notice_card.Say.until: Until {date}": "至{date}止",
  "site/src/notice_card.Say.ended: Ended on {date}": "已於{date}結束",
  "site/src/people_screen.Say.make: Make {role}": "設為{role}",
  "site/src/people_screen.Say.make_label: Make {email} {role}": "將 {email} 設為{role}",
  "site/src/removal_card.Say.ask: Ask to remove {head}": "申請移除{head}",
  "site/src/removal_card.Say.ask_question: Ask to remove {head} from the household?": "要申請將{head}移出家戶嗎？",
  "site/src/removal_card.Say.asked: {asker} has asked to remove {head} from the household.": "{asker}已申請將{head}移出家戶。",
  "site/src/removal_card.Say.asked_of_you: {asker} has asked to remove you from the household.": "{asker}已申請將您移出家戶。",
  "site/src/removal_card.Say.removable: From {date}, any other member can remove the head.": "自{date}起，其他任何成員都可以移除戶長。",
  "site/src/wording.Say.month: {number, selectordinal, one {#st} two {#nd} few {#rd} other {#th}} month": "{number, plural, =1 {正} =2 {二} =3 {三} =4 {四} =5 {五} =6 {六} =7 {七} =8 {八} =9 {九} =10 {十} =11 {十一} other {十二}}月",
  "site/src/wording.Say.leap_month: Leap {month}": "閏{month}",
  "site/src/wording.Say.day: {number}": "{number, plural, =1 {初一} =2 {初二} =3 {初三} =4 {初四} =5 {初五} =6 {初六} =7 {初七} =8 {初八} =9 {初九} =10 {初十} =11 {十一} =12 {十二} =13 {十三} =14 {十四} =15 {十五} =16 {十六} =17 {十七} =18 {十八} =19 {十九} =20 {二十} =21 {廿一} =22 {廿二} =23 {廿三} =24 {廿四} =25 {廿五} =26 {廿六} =27 {廿七} =28 {廿八} =29 {廿九} other {三十}}",
  "site/src/wording.Say.month_and_day: {month}, day {day}": "{month}{day}",
  "site/src/wording.Say.days: {count, plural, one {# day} other {# days}}": "{count, plural, other {# 天}}",
  "site/src/wording.Say.edit_label: Edit {name}": "編輯{name}",
  "site/src/wording.Say.delete_label: Delete {name}": "刪除{name}",
  "site/src/wording.Say.delete_question: Delete {name}?": "要刪除「{name}」嗎？",
  "site/src/years_screen.Say.ordinary_length: These months add up to {count} days, but a year with no leap month has 353 to 355.": "這些月份合計 {count} 天，但沒有閏月的一年應為 353 至 355 天。",
  "site/src/years_screen.Say.leap_length: These months add up to {count} days, but a year with a leap month has 383 to 385.": "這些月份合計 {count} 天，但有閏月的一年應為 383 至 385 天。",
  "site/src/years_screen.Say.wrong_end: The next year would begin on {date}, but a year begins between January 21 and February 20. Check the leap month.": "下一年會從{date}開始，但正月初一應在 1 月 21 日至 2 月 20 日之間。請檢查閏月。",
  "document: Temple Days": "宮廟行事曆",
  "text: This isn't valid.": "內容不正確。",
  "text: Enter a whole number.": "請輸入整數。",
  "text: Enter a date.": "請輸入日期。",
  "text: Choose one of the options.": "請選擇其中一項。",
  "text: Part of this form may not have loaded. Continue anyway?": "表單可能沒有完整載入。仍要繼續嗎？",
  "text: This form hasn't finished loading. Please try again.": "表單尚未載入完成，請再試一次。",
  "text: Keep mine": "保留我的",
  "text: Use theirs": "採用對方的",
  "text: This changed while you were editing.": "您編輯時，這項內容已被更改。",
  "text: This page changed before you could answer “{text}”": "您還沒回答「{text}」，頁面就已變更",
  "text: Signing out. Please keep this page open while your changes are sent.": "正在登出。變更送出前，請勿關閉此頁。",
  "text: You're signed out on this device. Waiting for the server.": "您已在此裝置登出，正在等待伺服器回應。",
  "text: There's nothing at this address.": "這個網址沒有內容。",
  "text: That wasn't saved, because the server can't be reached. Please try again.": "連不上伺服器，所以沒有儲存。請再試一次。",
  "text: Something wasn't saved, because you were being signed in or out. Please try again.": "當時正在登入或登出，所以有內容沒有儲存。請再試一次。",
  "text: {reason} An earlier try may have been saved, so please check.": "{reason} 先前送出的內容可能已經儲存，請確認。",
  "text: Part of it may have been done, so please check.": "可能已完成一部分，請確認。",
  "text: That wasn't saved, because this has changed since you opened it. Please check it and try again.": "這項內容在您開啟後已被更改，所以沒有儲存。請確認後再試一次。",
  "text: A change wasn't kept, because its item has been closed, replaced or removed.": "項目已關閉、被取代或移除，所以有一項變更沒有保留。",
  "text: Waiting for the server. Please keep this page open.": "正在等待伺服器回應，請勿關閉此頁。",
  "text: This page couldn't be brought up to date. It will keep trying.": "此頁無法更新，將持續重試。",
  "text: It will keep trying.": "將持續重試。",
  "text: That was saved, but this page couldn't be brought up to date. {reason}": "已儲存，但此頁無法更新。{reason}",
  "text: A change made by the previous account may or may not have been saved.": "無法確定前一個帳號的變更是否已儲存。",
  "text: Your last change may not have been saved before you left. Please check.": "您離開前的最後一項變更可能沒有儲存，請確認。",
  "text: Your last change wasn't saved before you left.": "您離開前的最後一項變更沒有儲存。",
  "text: There have been too many tries. Please wait a while, and try again.": "嘗試次數過多，請稍候再試。",
  "text: Your earlier try was saved, so this one wasn't sent. Please check.": "先前送出的內容已儲存，所以這次沒有送出。請確認。",
  "text: Your earlier try may have been saved, so this one wasn't sent. Please check, and try again if you still need to.": "先前送出的內容可能已儲存，所以這次沒有送出。請確認，如有需要再試一次。",
  "text: That didn't get through, and wasn't saved. Please try again.": "沒有送達，也沒有儲存。請再試一次。",
  "text: This page is out of date. Please reload it.": "此頁已過期，請重新載入。",
  "text: That was saved, but this page is out of date. Please reload it.": "已儲存，但此頁已過期，請重新載入。",
  "text: That was saved, but the server's reply was lost. Please reload the page.": "已儲存，但沒有收到伺服器的回應。請重新載入。",
  "text: The server isn't answering, so your change may not have been saved. This page will keep checking.": "伺服器沒有回應，您的變更可能尚未儲存。此頁將持續確認。",
  "text: The change that this page was checking on was saved after all.": "剛才確認中的變更已經儲存。",
  "text: That was the same as your earlier try, so it's been saved only once.": "這和先前送出的內容相同，所以只儲存了一次。",
  "text: The server refused to sign you out, so you may still be signed in.": "伺服器拒絕登出，您可能仍是登入狀態。",
  "text: The server didn't answer. Please try again.": "伺服器沒有回應，請再試一次。",
  "text: You're signed in now. Please try again.": "您已登入，請再試一次。",
  "text: Done": "完成",
  "text: Enter the year in full.": "請輸入完整的年份。",
  "text: Dismiss": "關閉",
  "text: This page has changed, and your text may not have been saved. You had typed: “{text}”": "頁面已變更，您的文字可能沒有儲存。您輸入的是：「{text}」",
  "text: This page changed as it loaded, so nothing was done. Please try again.": "頁面在載入時有變動，所以沒有執行。請再試一次。",
  "text: Some of what you typed was missed while the form was busy. Please check the form before you send it.": "表單忙碌時漏掉了部分輸入，送出前請先檢查。",
  "text: The form was busy, so it didn't take what you typed: “{text}”": "表單忙碌中，沒有收到您輸入的「{text}」",
  "text: The form was busy, so your last press didn't count.": "表單忙碌中，剛才那一下沒有生效。",
  "text: That could be two numbers. Write {whole} or {decimal}.": "這個數字有兩種讀法，請寫成 {whole} 或 {decimal}。",
  "text: This is required.": "此欄必填。",
  "text: This changed to “{text}” while you were editing.": "您編輯時，這項內容已被改為「{text}」。",
  "text: That changed just as you pressed it, so nothing was done. Please check it and press again.": "您按下時內容剛好有變動，所以沒有執行。請確認後再按一次。",
  "text: Some changes haven't been saved. Sign out anyway?": "有些變更尚未儲存。仍要登出嗎？",
  "text: Please sign in.": "請先登入。",
  "text: The server refused that.": "伺服器拒絕了這項操作。",
  "text: Something went wrong.": "發生錯誤。",
  "text: The server can't be reached. Please try again.": "連不上伺服器，請再試一次。",
  "text: This may or may not have been saved. Please check.": "無法確定是否已儲存，請確認。",
  "text: This page did not load fully.": "此頁沒有完整載入。",
  "text: Reload": "重新載入",
  "text: (what you haven't saved will be lost)": "（尚未儲存的內容將會遺失）",
  "text: What you had typed here has been put back.": "已還原您先前在此輸入的內容。",
  "text: Write the year in four digits, such as 1987.": "請填四位數的西元年，例如 1987。",
  "text: Enter a name of up to 100 characters.": "請輸入姓名，最多 100 個字。",
  "text: Fill this in, in up to 80 characters.": "請填寫此欄，最多 80 個字。",
  "text: Keep this to 2,000 characters.": "最多 2,000 個字。",
  "text: A month has 29 or 30 days.": "一個月有 29 或 30 天。",
  "text: Give each of the 12 months a length.": "請填齊 12 個月的天數。",
  "text: A lunar year begins between January 21 and February 20, in a year from 1900 to 2199.": "正月初一須在國曆 1 月 21 日至 2 月 20 日之間，年份須在 1900 至 2199 之間。",
  "text: Choose a month from 1 to 12.": "請選擇正月至十二月。",
  "text: Choose a day from 1 to 30.": "請選擇初一至三十。",
  "text: Your account": "我的帳號",
  "text: Current password": "目前的密碼",
  "text: New password": "新密碼",
  "text: Change password": "變更密碼",
  "text: Your password has been changed.": "密碼已變更。",
  "text: Back to the start": "回首頁",
  "text: Months": "月份",
  "text: Previous month": "上個月",
  "text: Today": "今天",
  "text: Next month": "下個月",
  "text: The shaded days are outside the temple's month table, so their lunar dates aren't known.": "畫斜線的日子不在本廟的月份表內，無法得知農曆日期。",
  "text: Your remembrance days": "自家祭日",
  "text: Observances you follow": "已關注的節慶",
  "text: Other observances": "其他節慶",
  "text: In this month": "本月日程",
  "text: No days are listed.": "沒有列出任何日子。",
  "text: That's outside the temple's month table, so it isn't known.": "這一天不在本廟的月份表內，無法換算。",
  "text: Lunar year": "農曆年",
  "text: Lunar month": "農曆月",
  "text: Lunar day": "農曆日",
  "text: In the leap month": "閏月",
  "text: That month isn't repeated in that year.": "那一年沒有這個閏月。",
  "text: That month has only 29 days in that year.": "那一年的這個月只有 29 天。",
  "text: Gregorian date": "國曆日期",
  "text: Convert a date": "日期換算",
  "text: Coming up": "近期日程",
  "text: From the temple": "廟方公告",
  "text: Save to my calendar": "存到我的行事曆",
  "text: Your days will be listed once the temple has entered this year.": "廟方輸入今年的月份後，就會列出您的日程。",
  "text: Nothing is coming up.": "近期沒有日程。",
  "text: Follow observances": "關注節慶",
  "text: Add a remembrance day": "新增祭日",
  "text: No lunar date yet": "尚無農曆日期",
  "text: The temple hasn't entered this year in its month table.": "廟方還沒把今年輸入月份表。",
  "text: Head of the household": "戶長",
  "text: You": "您",
  "text: Yes, remove them": "確定移除",
  "text: Remove": "移除",
  "text: Start your household": "建立您的家戶",
  "text: A household follows the temple's observances, and keeps its own days for remembering ancestors. If your family already has one, ask them to invite you.": "家戶可以關注本廟的節慶，也能記下自家追思祖先的日子。如果家人已經建立家戶，請他們邀請您即可。",
  "text: Household name": "家戶名稱",
  "text: The Chen family": "陳家",
  "text: Start the household": "建立家戶",
  "text: Leave this household?": "要退出這個家戶嗎？",
  "text: Yes, leave": "確定退出",
  "text: Leave": "退出",
  "text: Everyone here shares the same observances and remembrance days.": "所有成員共用同樣的節慶與祭日。",
  "text: Rename": "改名",
  "text: Members": "成員",
  "text: Household": "家戶",
  "text: Reminders": "郵件提醒",
  "text: Your reminders by mail": "您的郵件提醒",
  "text: One mail at 07:00 in Tainan, when a day is near and on the day itself. Only you can see or change these choices.": "日子將近時和當天，會在臺南時間早上 7 點寄一封信給您。這些設定只有您能查看或更改。",
  "text: Send me reminders": "寄提醒給我",
  "text: Days ahead": "提前天數",
  "text: Mail language": "郵件語言",
  "text: Name our remembrance days": "寫出祭日的名稱",
  "text: Whoever runs the temple's mail could read what's sent. A remembrance day's dates are sent even without its name, but its note never is.": "管理本廟郵件的人可能讀得到寄出的內容。即使不寫名稱，信中仍會有祭日的日期，但絕不會有備註。",
  "text: Save my choices": "儲存我的設定",
  "text: Saved. Your reminders are on.": "已儲存，您的提醒已開啟。",
  "text: Saved. Your reminders are off.": "已儲存，您的提醒已關閉。",
  "text: Choose from 1 to 30 days.": "請選擇 1 至 30 天。",
  "text: You're its last member, so its remembrance days will be deleted for good.": "您是最後一位成員，退出後所有祭日將永久刪除。",
  "text: You'll no longer see its remembrance days.": "您將無法再看到這個家戶的祭日。",
  "text: Join": "加入",
  "text: Decline": "婉拒",
  "text: Invite a relative": "邀請家人",
  "text: Ask them to sign in with this address, and they'll find the invitation waiting. Once they accept, they can see and change your remembrance days.": "請對方用這個電子郵件登入，就會看到邀請。接受後，對方可以查看及修改您家的祭日。",
  "text: Their email": "對方的電子郵件",
  "text: Invite": "邀請",
  "text: Hasn't answered yet": "尚未回覆",
  "text: Withdraw": "撤回",
  "text: Ask to remove": "申請移除",
  "text: They'll be told by email, and can turn it down. If they haven't after 30 days, any other member can remove them.": "對方會收到電子郵件通知，也可以拒絕。如果 30 天後仍未拒絕，其他任何成員都可以將對方移除。",
  "text: Yes, ask": "確定申請",
  "text: Turn it down": "拒絕申請",
  "text: Withdraw the request": "撤回申請",
  "text: Temple Days": "宮廟行事曆",
  "text: Main": "主選單",
  "text: Calendar": "月曆",
  "text: Observances": "節慶",
  "text: Ancestors": "祖先",
  "text: Month table": "月份表",
  "text: Notices": "公告",
  "text: People": "人員",
  "text: Yes, delete it": "確定刪除",
  "text: Delete": "刪除",
  "text: Sign out": "登出",
  "text: Menu": "選單",
  "text: Save": "儲存",
  "text: Cancel": "取消",
  "text: Sign in again": "重新登入",
  "text: Only the temple's staff can do this.": "只有廟方人員可以執行這項操作。",
  "text: For everyone": "給所有人",
  "text: Households see these beside what's coming up.": "公告會顯示在各家戶的近期日程旁。",
  "text: Post a notice": "發布公告",
  "text: There are no notices.": "目前沒有公告。",
  "text: New notice": "新公告",
  "text: Edit the notice": "編輯公告",
  "text: Edit": "編輯",
  "text: Title": "標題",
  "text: Message": "內容",
  "text: Who sees it": "對象",
  "text: Everyone": "所有人",
  "text: Households that follow…": "關注下列節慶的家戶",
  "text: Last day to show it": "顯示到哪一天",
  "text: Post an observance": "新增節慶",
  "text: Observance": "節慶名稱",
  "text: About it": "說明",
  "text: Follow": "關注",
  "text: It will leave every household's calendar, and its notices will go too.": "它會從所有家戶的行事曆移除，相關公告也會一併刪除。",
  "text: Year by year": "各年日期",
  "text: The festivals and rites that the temple keeps each year.": "本廟每年舉行的節慶與祭典。",
  "text: Start or join a household to follow these.": "建立或加入家戶後，就能關注這些節慶。",
  "text: The temple hasn't posted any observances yet.": "廟方還沒有公布任何節慶。",
  "text: No date in the table yet": "月份表內尚無日期",
  "text: Lunar date": "農曆日期",
  "text: Next date": "下次日期",
  "text: Enable": "啟用",
  "text: Disable": "停用",
  "text: Invite someone": "邀請人員",
  "text: Their name": "對方的姓名",
  "text: Their role": "對方的身分",
  "text: An admin can demote or disable any other admin, including you.": "管理員可以將其他管理員降級或停用，包括您在內。",
  "text: Everyone who has an account.": "所有擁有帳號的人。",
  "text: Invited": "已邀請",
  "text: Name": "姓名",
  "text: Email": "電子郵件",
  "text: Role": "身分",
  "text: Change": "變更",
  "text: member": "信眾",
  "text: staff": "廟方人員",
  "text: admin": "管理員",
  "text: Who is remembered": "追思對象",
  "text: Occasion": "類別",
  "text: Lunar year, if known": "農曆年（西元，選填）",
  "text: I only know the Gregorian date": "我只知道國曆日期",
  "text: Use this date": "使用這個日期",
  "text: Offerings and other notes": "供品與備註",
  "text: Remembrance day": "祭日",
  "text: Edit a day": "編輯祭日",
  "text: Add a day": "新增祭日",
  "text: Remembrance days": "祭日",
  "text: Add the day of an ancestor's passing or birth, and it will come round on the right date each year.": "記下祖先的忌日或冥誕，每年都會排在正確的日子。",
  "text: It will be gone for everyone in your household.": "家戶的所有成員都將看不到它。",
  "text: Forgot your password?": "忘記密碼？",
  "text: Send a link": "寄送連結",
  "text: If that address has an account, a link is on its way. We send at most one every ten minutes. If your invitation has expired, ask to be invited again.": "如果這個電子郵件有帳號，連結已經寄出。每十分鐘最多寄一次。如果邀請已過期，請對方重新邀請。",
  "text: Back": "返回",
  "text: Choose a password": "設定密碼",
  "text: Your password has been set.": "密碼已設定。",
  "text: Sign in with it": "用新密碼登入",
  "text: Password": "密碼",
  "text: Set password": "儲存密碼",
  "text: Get a new link": "取得新連結",
  "text: The temple hasn't entered the coming years yet.": "廟方還沒輸入往後的年份。",
  "text: Skipped": "略過",
  "text: The leap month has no 30th": "閏月沒有三十",
  "text: Year": "年份",
  "text: If the month has no 30th": "該月沒有三十時",
  "text: If the month is repeated": "該月逢閏時",
  "text: Welcome": "歡迎",
  "text: Sign in": "登入",
  "text: Create an account": "建立帳號",
  "text: Your session has ended.": "您的登入已失效。",
  "text: Continue as a visitor": "以訪客身分繼續",
  "text: Your account may have been created. If you can't sign in, try again.": "您的帳號可能已經建立。如果無法登入，請再試一次。",
  "text: The temple's festivals and your family's remembrance days, on the right dates in both calendars.": "廟裡的節慶、家中的祭日，國曆農曆一目了然。",
  "text: We've emailed you a code.": "驗證碼已寄到您的信箱。",
  "text: Code": "驗證碼",
  "text: Day of passing": "忌日",
  "text: Birthday": "冥誕",
  "text: Family rite": "家祭",
  "text: Hundredth day": "百日",
  "text: Only your household can see its remembrance days. The temple's staff can't.": "祭日只有您的家戶看得到，廟方人員也看不到。",
  "text: Keep it in the ordinary month": "在本月舉行",
  "text: Keep it in the leap month": "在閏月舉行",
  "text: Keep it in both": "兩個月都舉行",
  "text: Year of the Monkey": "猴年",
  "text: Year of the Rooster": "雞年",
  "text: Year of the Dog": "狗年",
  "text: Year of the Pig": "豬年",
  "text: Year of the Rat": "鼠年",
  "text: Year of the Ox": "牛年",
  "text: Year of the Tiger": "虎年",
  "text: Year of the Rabbit": "兔年",
  "text: Year of the Dragon": "龍年",
  "text: Year of the Snake": "蛇年",
  "text: Year of the Horse": "馬年",
  "text: Year of the Goat": "羊年",
  "text: Keep it on the 29th": "提前到廿九",
  "text: Keep it on the 1st of the next month": "順延到次月初一",
  "text: Skip it": "略過不辦",
  "text: Kept on the 29th, as the month has no 30th": "逢小月，提前到廿九",
  "text: Moved to the 1st, as its month has no 30th": "逢小月，順延到初一",
  "text: The month has no 30th": "該月沒有三十",
  "text: Enter a year": "輸入年份",
  "text: Copy it from the temple's almanac.": "請依本廟的農民曆填寫。",
  "text: This year has a leap month": "這一年有閏月",
  "text: Repeated month": "閏月月份",
  "text: Which month is repeated?": "閏幾月？",
  "text: A correction moves everyone's days in this year.": "更正後，所有人在這一年的日子都會跟著調整。",
  "text: New Year's Day": "正月初一的國曆日期",
  "text: Days in each month": "各月天數",
  "text: When it would fall": "日期預覽",
  "text: Choose a month and a day to see its dates.": "選好月、日，就會顯示各年的日期。",
  "text: Every date comes from the years that the temple has entered here.": "所有日期都依廟方在此輸入的年份推算。",
  "text: Earlier years": "往年",
  "text: The table has a gap here, in which no dates are known.": "月份表在此中斷，這段期間的日期無法得知。",
  "text: No years have been entered yet.": "還沒有輸入任何年份。",
  "text: You can start with 2025 to 2030 and 18 common festivals, and then check them against the temple's almanac.": "您可以先載入 2025 至 2030 年與 18 個常見節慶，再對照本廟的農民曆核對。",
  "text: Load the samples": "載入範例",
  "text: This year needs correction.": "這一年需要更正。",
  "text: Nobody will see any dates in this year until it's entered again. Any hundredth days that are counted from it go too.": "重新輸入之前，所有人都看不到這一年的日期。從這一年起算的百日也會一併消失。",
  "text: OK": "確定",
  "text: This browser is too old for this page, so parts of it may not work.": "這個瀏覽器版本太舊，部分功能可能無法使用。",
  "text: A password has to be 1 to 4,096 bytes.": "密碼長度須為 1 至 4,096 位元組。",
  "text: A service that this site needs isn't available. Please try again.": "本站需要的服務暫時無法使用，請再試一次。",
  "text: Only the head of the household can remove someone.": "只有戶長可以移除成員。",
  "text: Sign in again first.": "請先重新登入。",
  "text: Start or join a household first.": "請先建立或加入家戶。",
  "text: That account has been disabled.": "這個帳號已停用。",
  "text: That account needs a code to sign in, and this page can't take one.": "這個帳號需要驗證碼才能登入，但此頁無法輸入。",
  "text: That code is wrong or has expired.": "驗證碼錯誤或已過期。",
  "text: That day has already passed.": "這一天已經過了。",
  "text: That didn't go through, because this has changed since you saw it. Please check it and try again.": "內容在您看過之後已有變動，所以沒有執行。請確認後再試一次。",
  "text: That email address already has an account. If it's yours, sign in.": "這個電子郵件已有帳號。如果是您的，請直接登入。",
  "text: That invitation has already been answered or withdrawn.": "這份邀請已經回覆或撤回。",
  "text: That invitation is no longer open.": "這份邀請已失效。",
  "text: That isn't a valid email address.": "電子郵件格式不正確。",
  "text: That isn't a valid name or email address.": "名稱或電子郵件格式不正確。",
  "text: That isn't your current password.": "目前的密碼不正確。",
  "text: That isn't your password.": "密碼不正確。",
  "text: That name or email address already has an account.": "這個名稱或電子郵件已有帳號。",
  "text: That name or email address already has an account. If it's yours, sign in.": "這個名稱或電子郵件已有帳號。如果是您的，請直接登入。",
  "text: That notice has been deleted.": "這則公告已被刪除。",
  "text: That password is too common.": "這個密碼太常見。",
  "text: That year isn't in the table.": "月份表內沒有這一年。",
  "text: The password can't be the name that you sign in with.": "密碼不能與登入名稱相同。",
  "text: The password is too long. It can be at most {count} bytes.": "密碼太長，最多 {count} 位元組。",
  "text: The password is too long. It can have at most {count} characters.": "密碼太長，最多 {count} 個字元。",
  "text: The password is too short. It needs at least {count} characters.": "密碼太短，至少要 {count} 個字元。",
  "text: The samples can only be loaded while there are no years and no observances.": "只有在還沒有任何年份與節慶時，才能載入範例。",
  "text: The temple no longer lists that observance.": "廟方已不再列出這個節慶。",
  "text: There have been too many attempts. Try again later.": "嘗試次數過多，請稍後再試。",
  "text: These months add up to {days} days, but there are {room} before {other} begins. Check New Year's Day, the lengths and the leap month. If they're right, delete {other}, save this year, and then enter {other} again.": "這些月份合計 {days} 天，但到 {other} 年正月初一之前共有 {room} 天。請檢查正月初一、大小月與閏月。如果都正確，請先刪除 {other} 年，儲存這一年，再重新輸入 {other} 年。",
  "text: These months add up to {days} days, but a year with no leap month has 353 to 355.": "這些月份合計 {days} 天，但沒有閏月的一年應為 353 至 355 天。",
  "text: These months add up to {days} days, but a year with a leap month has 383 to 385.": "這些月份合計 {days} 天，但有閏月的一年應為 383 至 385 天。",
  "text: The next year would begin on {date}, but a year begins between January 21 and February 20. Check the leap month.": "下一年會從 {date} 開始，但正月初一應在 1 月 21 日至 2 月 20 日之間。請檢查閏月。",
  "text: That year repeats this month. Which was the passing in?": "那一年這個月有閏月，往生是在哪一個月？",
  "text: It was in the ordinary month": "往生於本月",
  "text: It was in the leap month": "往生於閏月",
  "text: Say whether the passing was in the ordinary month or the leap month.": "請選擇往生是在本月還是閏月。",
  "text: That passing would be on {date}, which is still to come. Today is in the lunar year {year}.": "這個忌日會是 {date}，還沒有到。今天是農曆 {year} 年。",
  "text: That passing would be on {date}, which is still to come.": "這個忌日會是 {date}，還沒有到。",
  "text: Someone has already asked to remove the head.": "已經有人申請移除戶長。",
  "text: That request is no longer open.": "這項申請已經結束。",
  "text: Only the head, or whoever asked, can end this request.": "只有戶長或申請人可以結束這項申請。",
  "text: They aren't the head of this household.": "對方不是這個家戶的戶長。",
  "text: They aren't in this household.": "對方不在這個家戶。",
  "text: They're already in this household.": "對方已經在這個家戶。",
  "text: This link has been used or has expired.": "這個連結已使用過或已過期。",
  "text: This site can't send email yet.": "本站目前還不能寄送電子郵件。",
  "text: This site has no room to save that. Please try again later.": "本站的儲存空間不足，請稍後再試。",
  "text: This year has to begin in {year}.": "這一年必須從 {year} 年開始。",
  "text: Those details don't match an account.": "帳號或密碼不正確。",
  "text: To follow {other}, this year has to begin on {date}. If it doesn't, correct {other} first.": "要接在 {other} 年之後，這一年必須從 {date} 開始。如果不是，請先更正 {other} 年。",
  "text: To remove yourself, leave the household.": "要移除自己，請退出家戶。",
  "text: You aren't allowed to do that.": "您沒有權限執行這項操作。",
  "text: You don't have permission to do that.": "您沒有權限執行這項操作。",
  "text: You don't have enough storage left for that.": "您的儲存空間不足。",
  "text: You need an invitation to join.": "需要邀請才能加入。",
  "text: You sign in with your organization's account, so you can't add another way to sign in.": "您使用所屬機構的帳號登入，無法新增其他登入方式。",
  "text: You're already in a household. Leave that one first.": "您已經在一個家戶裡，請先退出。",
  "text: You've already been invited. To choose a password, open the link in your invitation. If that's lost or has expired, ask to be invited again.": "您已受邀。請開啟邀請信中的連結來設定密碼。如果連結遺失或過期，請對方重新邀請。",
  "text: Your account has been created. Please sign in.": "帳號已建立，請登入。",
  "text: Your household has no such remembrance day.": "您的家戶沒有這個祭日。",
  "text: {year} is already in the table.": "{year} 年已經在月份表內。",
  "text: A household can keep up to {count} remembrance days.": "一個家戶最多可以記下 {count} 個祭日。",
  "text: Too many invitations are waiting for an answer. Withdraw one first.": "尚未回覆的邀請太多，請先撤回一份。",
  "text: The form that you sent before this page loaded was saved.": "您在本頁載入前送出的表單已儲存。",
  "text: You removed a row.": "您移除了一列。",
  "text: This wasn't sent, because you've continued it in another tab.": "您已在另一個分頁繼續填寫，所以這份沒有送出。",
  "text: This device can't store all of your changes, so keep this page open.": "這部裝置無法保存您的所有變更，請不要關閉本頁。",
  "text: This wasn't sent, because what you sent before may have been saved.": "您先前送出的內容可能已儲存，所以這份沒有送出。",
  "text: These couldn't be put back:": "以下內容無法還原：",
  "text: It was saved": "已儲存",
  "text: It wasn't saved": "沒有儲存",
  "text: Continue here": "在這裡繼續",
  "text: Discard all of your changes, including the ones that you've just made?": "要捨棄所有變更，包括剛才所做的嗎？",
  "text: Keep them": "保留",
  "text: Discard": "捨棄",
  "text: Discard them all": "全部捨棄",
  "text: You typed this earlier, and it hasn't been saved.": "這是您先前填寫的內容，尚未儲存。",
  "text: This page is finding out whether this was saved.": "正在確認這份內容是否已儲存。",
  "text: This may already have been saved. Please check once you have a connection, and then say which.": "這份內容可能已儲存。請在連線後查看，再選擇結果。",
  "text: This wasn't saved. Please send it again.": "這份內容沒有儲存，請重新送出。",
  "text: You typed this in another tab, and it hasn't been saved.": "這是您在另一個分頁填寫的內容，尚未儲存。",
  "text: Another tab is sending this.": "另一個分頁正在送出這份內容。"
}
