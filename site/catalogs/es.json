{
  "site/src/account_screen.Say.change_password: Change password": "Cambiar la contraseña",
  "site/src/account_screen.Say.current_password: Current password": "Contraseña actual",
  "site/src/account_screen.Say.name: Your name": "Tu nombre",
  "site/src/account_screen.Say.name_saved: Your name has been saved.": "Se guardó tu nombre.",
  "site/src/account_screen.Say.new_password: New password": "Contraseña nueva",
  "site/src/account_screen.Say.password_changed: Your password has been changed.": "Se cambió tu contraseña.",
  "site/src/account_screen.Say.save_name: Save name": "Guardar el nombre",
  "site/src/account_screen.Say.title: Your account": "Tu cuenta",
  "site/src/app.Say.go_to_plan: Go to the plan": "Ir al programa",
  "site/src/app.Say.waiting: Tell them that you’ve joined. The plan will open here as soon as they do.": "Avisale que te registraste. El programa se va a abrir acá apenas te admita.",
  "site/src/attendance_screen.Say.away: Away": "Falta",
  "site/src/attendance_screen.Say.lead: Tick the weeks that you’re away. If you missed one that you meant to attend, tick that too.": "Marcá las semanas en que faltás. Si te perdiste una a la que pensabas ir, marcala también.",
  "site/src/attendance_screen.Say.member: Member": "Integrante",
  "site/src/attendance_screen.Say.newcomers: The weeks before someone was first let in or invited count as missed, unless they spoke then or untick them.": "Las semanas anteriores a la primera admisión o invitación de alguien cuentan como faltas, salvo que haya expuesto o las desmarque.",
  "site/src/attendance_screen.Say.speaks: Speaks": "Expone",
  "site/src/attendance_screen.Say.title: Attendance": "Asistencia",
  "site/src/attendance_screen.Say.weeks_away: Absences": "Faltas",
  "site/src/away_box.Say.away_on: Away on {date}": "Ausente el {date}",
  "site/src/for_you.Say.all_set: Your listeners will have heard all that you assume, or will hear your recap.": "Tus oyentes van a haber visto todo lo que suponés, o van a escuchar tu repaso.",
  "site/src/for_you.Say.catch_up: For you to catch up on": "Para ponerte al día",
  "site/src/for_you.Say.catch_up_hint: You miss the talks that explain these, and no recap comes in time.": "Faltás a las charlas que las explican, y ningún repaso llega a tiempo.",
  "site/src/for_you.Say.caught_up: Nothing for now. What you miss and will need is listed here.": "Nada por ahora. Acá aparece lo que te perdés y vas a necesitar.",
  "site/src/for_you.Say.missed_by: missed by {count}": "{count} sin verla",
  "site/src/for_you.Say.more: and {count} more": "y {count} más",
  "site/src/for_you.Say.needed_on: Needed on {date}": "Se usa el {date}",
  "site/src/for_you.Say.plan_recaps: Plan your recaps": "Planificá tus repasos",
  "site/src/for_you.Say.unexplained: Nobody has explained: {ideas}": "Nadie explicó: {ideas}",
  "site/src/for_you.Say.your_next_talk: Your next talk · {date}": "Tu próxima charla · {date}",
  "site/src/idea_field.Say.added: Added: {names}": "Se agregó: {names}",
  "site/src/idea_field.Say.busy: The form was busy, so it didn’t take what you pasted.": "El formulario estaba ocupado y no tomó lo que pegaste.",
  "site/src/idea_field.Say.editing: Editing: {name}": "Editando: {name}",
  "site/src/idea_field.Say.remove: Remove: {name}": "Quitar: {name}",
  "site/src/idea_field.Say.removed: Removed: {name}": "Se quitó: {name}",
  "site/src/idea_picker.Say.explained_on: explained on {date}": "se explica el {date}",
  "site/src/idea_picker.Say.new_idea: new idea": "idea nueva",
  "site/src/idea_picker.Say.too_much: That doesn’t fit. A list has up to 40 ideas, each of up to 80 characters.": "Eso no entra. Una lista tiene hasta 40 ideas, de hasta 80 caracteres cada una.",
  "site/src/ideas_screen.Say.empty: Ideas appear here as speakers list them in their talks.": "Las ideas aparecen acá a medida que se anotan en las charlas.",
  "site/src/ideas_screen.Say.explained: Explained": "Se explica",
  "site/src/ideas_screen.Say.flagged: Assumed, but not explained yet": "Se supone sin explicar",
  "site/src/ideas_screen.Say.gaps: Gaps": "Lagunas",
  "site/src/ideas_screen.Say.idea: Idea": "Idea",
  "site/src/ideas_screen.Say.lead: Where each idea is explained and assumed. A gap is one listener who will meet it unprepared in a coming talk.": "Dónde se explica y se supone cada idea. Una laguna es un oyente que va a llegar a una próxima charla sin haberla visto.",
  "site/src/ideas_screen.Say.missed_by: Assumed, and missed by {count}": "Se supone, con {count} sin verla",
  "site/src/ideas_screen.Say.off: Not heard, since the talk is off": "No se ve, por charla suspendida",
  "site/src/ideas_screen.Say.off_week: {date} (off)": "{date} (suspendida)",
  "site/src/ideas_screen.Say.recapped: Recapped": "Se repasa",
  "site/src/ideas_screen.Say.search: Find an idea": "Buscar una idea",
  "site/src/ideas_screen.Say.title: Ideas": "Ideas",
  "site/src/layout.Say.account: Your account": "Tu cuenta",
  "site/src/layout.Say.app_name: What Needs a Recap": "Qué hay que repasar",
  "site/src/layout.Say.attendance: Attendance": "Asistencia",
  "site/src/layout.Say.ideas: Ideas": "Ideas",
  "site/src/layout.Say.order: Order": "Orden",
  "site/src/layout.Say.people: People": "Personas",
  "site/src/layout.Say.plan: Plan": "Programa",
  "site/src/layout.Say.sign_in_again: Sign in again": "Volvé a ingresar",
  "site/src/layout.Say.sign_out: Sign out": "Salir",
  "site/src/layout.Say.weeks: Weeks": "Semanas",
  "site/src/off_talks.Say.away: This talk is off, since {name} is marked as away that week.": "Esta charla está suspendida, porque {name} figura como ausente esa semana.",
  "site/src/off_talks.Say.away_badge: Off: speaker is away": "Suspendida: falta quien expone",
  "site/src/off_talks.Say.counts_for_nothing: Later talks can’t count on what it explains or recaps.": "Las siguientes no pueden contar con lo que explica o repasa.",
  "site/src/off_talks.Say.flagged: {titles} {count, plural, one {is} other {are}} off, and no other earlier talk explains it": "{titles} {count, plural, one {está suspendida} other {están suspendidas}}, y ninguna otra charla anterior la explica",
  "site/src/off_talks.Say.left: This talk is off, since {name} is no longer a member.": "Esta charla está suspendida, porque {name} ya no integra el seminario.",
  "site/src/off_talks.Say.left_badge: Off: speaker has left": "Suspendida: se fue quien expone",
  "site/src/order_board.Say.coming: Coming weeks": "Próximas semanas",
  "site/src/order_board.Say.gaps: {count, plural, =0 {no gaps} one {# gap} other {# gaps}}": "{count, plural, =0 {sin lagunas} one {# laguna} other {# lagunas}}",
  "site/src/order_board.Say.none_waiting: No talk is waiting. Drag one here to free its week.": "Ninguna charla espera fecha. Arrastrá una acá para liberar su semana.",
  "site/src/order_board.Say.open_week: Open week": "Semana libre",
  "site/src/order_board.Say.place: Give “{title}” the first open week": "Darle a “{title}” la primera semana libre",
  "site/src/order_board.Say.take_off: Take “{title}” off the calendar": "Sacar “{title}” del calendario",
  "site/src/order_board.Say.waiting: Waiting for a week": "Esperan fecha",
  "site/src/order_board.Say.waiting_hint: Drag one in among the weeks.": "Arrastrá una a las semanas.",
  "site/src/order_screen.Say.add_weeks: Add weeks": "Agregar semanas",
  "site/src/order_screen.Say.discard: Discard": "Descartar",
  "site/src/order_screen.Say.gaps: {count, plural, =0 {No gaps} one {# gap} other {# gaps}} in this order": "{count, plural, =0 {Sin lagunas} one {# laguna} other {# lagunas}} con este orden",
  "site/src/order_screen.Say.lead: Drag the talks to try an order. Nobody else sees it until you save.": "Arrastrá las charlas para probar un orden. Nadie más lo ve hasta que lo guardes.",
  "site/src/order_screen.Say.leave: This order isn’t saved. Leave anyway?": "Este orden no está guardado. ¿Salir igual?",
  "site/src/order_screen.Say.no_weeks: There are no coming weeks to put talks in.": "No hay próximas semanas donde poner charlas.",
  "site/src/order_screen.Say.not_organizer: Only an organizer can order the talks.": "Solo quien organiza puede ordenar las charlas.",
  "site/src/order_screen.Say.overtaken: The weeks changed while you were trying an order, so it wasn’t kept. This is how they stand now.": "Las semanas cambiaron mientras probabas un orden, así que no se conservó. Así están ahora.",
  "site/src/order_screen.Say.save: Save order": "Guardar el orden",
  "site/src/order_screen.Say.saved: The order has been saved.": "Se guardó el orden.",
  "site/src/order_screen.Say.saved_gaps: {count} in the saved one": "{count} con el guardado",
  "site/src/order_screen.Say.saved_in_part: The order has been saved. What you’ve changed since isn’t saved yet.": "Se guardó el orden. Lo que cambiaste después todavía no está guardado.",
  "site/src/order_screen.Say.title: Order the talks": "Ordenar las charlas",
  "site/src/people_screen.Say.demote: Make member": "Quitar de la organización",
  "site/src/people_screen.Say.disable: Disable": "Dar de baja",
  "site/src/people_screen.Say.disabled: Disabled": "De baja",
  "site/src/people_screen.Say.enable: Enable": "Reincorporar",
  "site/src/people_screen.Say.invitation_sent: The invitation is on its way.": "La invitación está en camino.",
  "site/src/people_screen.Say.invite: Invite": "Invitar",
  "site/src/people_screen.Say.invite_hint: They get a link by email. You can also share this site’s address, and let people in as they join.": "Le llega un enlace por correo. También podés compartir la dirección del sitio y admitir a quienes se registren.",
  "site/src/people_screen.Say.invite_someone: Invite someone": "Invitar a alguien",
  "site/src/people_screen.Say.invited: Invited": "Con invitación",
  "site/src/people_screen.Say.lead: Every member counts as a listener. Disable someone who has left, and they stop counting.": "Cada integrante cuenta como oyente. Si alguien se fue, dale de baja y deja de contar.",
  "site/src/people_screen.Say.let_in: Let in": "Admitir",
  "site/src/people_screen.Say.members: Members": "Integrantes",
  "site/src/people_screen.Say.organizer: Organizer": "Organiza",
  "site/src/people_screen.Say.promote: Make organizer": "Sumar a la organización",
  "site/src/people_screen.Say.their_email: Their email": "Su correo",
  "site/src/people_screen.Say.their_name: Their name": "Su nombre",
  "site/src/people_screen.Say.title: People": "Personas",
  "site/src/people_screen.Say.waiting: Waiting to be let in": "Esperan que las admitan",
  "site/src/people_screen.Say.withdraw: Withdraw": "Retirar",
  "site/src/plan_screen.Say.gaps: {count, plural, =0 {No gaps} one {# gap} other {# gaps}} now": "{count, plural, =0 {Sin lagunas} one {# laguna} other {# lagunas}} ahora",
  "site/src/plan_screen.Say.listeners: {count, plural, one {# listener} other {# listeners}}": "{count, plural, one {# oyente} other {# oyentes}}",
  "site/src/plan_screen.Say.no_talk: No talk": "Sin charla",
  "site/src/plan_screen.Say.no_weeks: No weeks are planned yet. The organizer adds them, and meanwhile anyone can propose a talk.": "Todavía no hay semanas. Las agrega quien organiza, y mientras tanto cualquiera puede proponer una charla.",
  "site/src/plan_screen.Say.past: Past weeks": "Semanas pasadas",
  "site/src/plan_screen.Say.propose: Propose a talk": "Proponer una charla",
  "site/src/plan_screen.Say.title: Algebra seminar": "Seminario de álgebra",
  "site/src/plan_screen.Say.today: Today": "Hoy",
  "site/src/plan_screen.Say.unscheduled: Waiting for a week": "Esperan fecha",
  "site/src/plan_screen.Say.was_away: I was away": "Falté",
  "site/src/plan_screen.Say.will_be_away: I’ll be away": "Voy a faltar",
  "site/src/recap_list.Say.add_recap: Add a recap": "Agregar repaso",
  "site/src/recap_list.Say.explained: Explained on {dates}": "Se explica el {dates}",
  "site/src/recap_list.Say.explained_later: Not explained until {date}": "Recién se explica el {date}",
  "site/src/recap_list.Say.explained_later_but_off: Explained in “{title}”, which comes later and is off": "Se explica en “{title}”, que viene después y está suspendida",
  "site/src/recap_list.Say.explained_unscheduled: Explained in “{title}”, which has no week yet": "Se explica en “{title}”, que todavía no tiene fecha",
  "site/src/recap_list.Say.falls: {before} → {after} won’t have heard it": "{before} → {after} sin verla",
  "site/src/recap_list.Say.fewer: Show fewer": "Mostrar menos",
  "site/src/recap_list.Say.helps: This recap also helps {count, plural, one {a later talk} other {# later talks}}": "Este repaso también ayuda a {count, plural, one {una charla posterior} other {# charlas posteriores}}",
  "site/src/recap_list.Say.more: and {count} more": "y {count} más",
  "site/src/recap_list.Say.never_explained: No talk explains it": "Ninguna charla la explica",
  "site/src/recap_list.Say.no_help: A recap here makes no difference to the later talks.": "Un repaso acá no cambia nada para las charlas posteriores.",
  "site/src/recap_list.Say.reaches: The recap reaches {names}": "El repaso le llega a {names}",
  "site/src/recap_list.Say.recap_idea: Recap {idea}": "Repasar {idea}",
  "site/src/recap_list.Say.recap_planned: Recap included": "Con repaso",
  "site/src/recap_list.Say.recapped: Recapped on {dates}": "Se repasa el {dates}",
  "site/src/recap_list.Say.recaps_already: Recaps it already": "Ya la repasa",
  "site/src/recap_list.Say.unheard: {count, plural, =0 {Nobody has missed it} other {# of {listeners} won’t have heard it}}": "{count, plural, =0 {Nadie se la perdió} one {# de {listeners} no la va a haber visto} other {# de {listeners} no la van a haber visto}}",
  "site/src/recap_list.Say.would_help: A recap here would also help {count, plural, one {a later talk} other {# later talks}}": "Un repaso acá también ayudaría a {count, plural, one {una charla posterior} other {# charlas posteriores}}",
  "site/src/reset_screens.Say.back: Back": "Volver",
  "site/src/reset_screens.Say.choose: Choose a password": "Elegí una contraseña",
  "site/src/reset_screens.Say.email: Email": "Correo",
  "site/src/reset_screens.Say.forgot: Forgot your password?": "¿Te olvidaste la contraseña?",
  "site/src/reset_screens.Say.is_set: Your password has been set.": "Se guardó tu contraseña.",
  "site/src/reset_screens.Say.new_link: Get a new link": "Pedir otro enlace",
  "site/src/reset_screens.Say.password: Password": "Contraseña",
  "site/src/reset_screens.Say.send: Send a link": "Enviar un enlace",
  "site/src/reset_screens.Say.sent: If that address has an account, a link is on its way. We send at most one every ten minutes. If your invitation has expired, ask to be invited again.": "Si esa dirección tiene una cuenta, el enlace está en camino. Enviamos como mucho uno cada diez minutos. Si tu invitación venció, pedí que te inviten de nuevo.",
  "site/src/reset_screens.Say.set_password: Set password": "Guardar la contraseña",
  "site/src/reset_screens.Say.sign_in: Sign in with it": "Ingresar con ella",
  "site/src/sign_in.Say.as_visitor: Continue as a visitor": "Seguir como visitante",
  "site/src/sign_in.Say.code: Code": "Código",
  "site/src/sign_in.Say.code_sent: We’ve emailed you a code.": "Te enviamos un código por correo.",
  "site/src/sign_in.Say.create: Create an account": "Crear una cuenta",
  "site/src/sign_in.Say.join: Join": "Registrarme",
  "site/src/sign_in.Say.name: Name": "Nombre",
  "site/src/sign_in.Say.session_ended: Your session has ended.": "Tu sesión terminó.",
  "site/src/sign_in.Say.sign_in: Sign in": "Ingresar",
  "site/src/sign_in.Say.welcome: Welcome": "Te damos la bienvenida",
  "site/src/suggested.Say.counts_on_earlier: This counts on the earlier speakers taking their suggestions.": "Esto supone que las charlas anteriores aceptan sus sugerencias.",
  "site/src/suggested.Say.earlier: A recap of it is suggested for {titles}": "Se sugiere repasarla en {titles}",
  "site/src/suggested.Say.gap_hint: A gap is one listener meeting one idea that they haven’t heard, with no recap.": "Una laguna es un oyente frente a una idea que no vio, sin repaso.",
  "site/src/suggested.Say.line: Suggested: {ideas}": "Se sugiere: {ideas}",
  "site/src/suggested.Say.minutes: {count} min": "{count} min",
  "site/src/suggested.Say.no_time: None, since this talk has no minutes left.": "Ninguno, porque a esta charla no le quedan minutos.",
  "site/src/suggested.Say.none_helps: None, since no other recap that qualifies and fits would close a gap.": "Ninguno, porque ningún otro repaso posible entra en el tiempo y cierra una laguna.",
  "site/src/suggested.Say.nothing: No recap is suggested": "No se sugiere ningún repaso",
  "site/src/suggested.Say.promised: {count, number} if all suggestions are taken": "{count, number} si se aceptan todas las sugerencias",
  "site/src/suggested.Say.rule_out: Don’t suggest {idea}": "No sugerir {idea}",
  "site/src/suggested.Say.take_it: {count, plural, one {Add this recap} other {Add these recaps}}": "{count, plural, one {Agregar este repaso} other {Agregar estos repasos}}",
  "site/src/suggested.Say.title: Suggested recaps": "Repasos sugeridos",
  "site/src/suggested.Say.total: In {minutes, plural, one {# minute} other {# minutes}}, this closes {here, plural, one {# gap} other {# gaps}} here and {later} in later talks.": "En {minutes, plural, one {# minuto} other {# minutos}}, cierra {here, plural, one {# laguna} other {# lagunas}} acá y {later} en charlas posteriores.",
  "site/src/talk_editor.Say.assumes: Ideas it assumes": "Ideas que supone",
  "site/src/talk_editor.Say.assumes_hint: Pick the names that other speakers use, so that the plan can match them up.": "Elegí los nombres que usan las otras charlas, para que el programa pueda relacionarlas.",
  "site/src/talk_editor.Say.cancel: Cancel": "Cancelar",
  "site/src/talk_editor.Say.cannot_delete: To delete this talk, first ask the organizer to take it off the calendar.": "Para borrar esta charla, primero pedile a quien organiza que la saque del calendario.",
  "site/src/talk_editor.Say.delete: Delete": "Borrar",
  "site/src/talk_editor.Say.delete_question: Delete “{title}”?": "¿Borrar “{title}”?",
  "site/src/talk_editor.Say.delete_talk: Delete this talk": "Borrar esta charla",
  "site/src/talk_editor.Say.edit_talk: Edit your talk": "Editá tu charla",
  "site/src/talk_editor.Say.explains: Ideas it explains": "Ideas que explica",
  "site/src/talk_editor.Say.explains_hint: Press Enter or type a comma after each. A comma or a semicolon is part of the name if it’s inside brackets, as in Tor(M, N), or double quotes.": "Después de cada una, apretá Enter o escribí una coma. Una coma o un punto y coma es parte del nombre si va entre paréntesis, corchetes, llaves o comillas dobles, como en Tor(M, N).",
  "site/src/talk_editor.Say.propose_hint: The organizer will give it a week. You can keep editing it afterward.": "Quien organiza le va a dar una fecha. Después podés seguir editándola.",
  "site/src/talk_editor.Say.save: Save": "Guardar",
  "site/src/talk_editor.Say.send: Propose": "Proponer",
  "site/src/talk_editor.Say.summary: Summary and references": "Resumen y bibliografía",
  "site/src/talk_editor.Say.title: Title": "Título",
  "site/src/talk_screen.Say.already_given: This talk has been given. Later speakers count on what it lists, so its speaker can still correct that.": "Esta charla ya se dio. Las siguientes cuentan con lo que figura acá, así que quien la dio todavía puede corregirlo.",
  "site/src/talk_screen.Say.assumes: Assumes": "Supone",
  "site/src/talk_screen.Say.assumes_nothing: This talk assumes nothing, so it needs no recap.": "Esta charla no supone nada, así que no necesita repaso.",
  "site/src/talk_screen.Say.away: Away: {names}": "Ausentes: {names}",
  "site/src/talk_screen.Say.deleted: That talk has been deleted.": "Esa charla se borró.",
  "site/src/talk_screen.Say.edit_talk: Edit": "Editar",
  "site/src/talk_screen.Say.explains: Explains": "Explica",
  "site/src/talk_screen.Say.extras: For the later speakers": "Para quienes exponen después",
  "site/src/talk_screen.Say.extras_hint: This talk doesn’t assume these, but could go over them for the talks that follow.": "Esta charla no las supone, pero podría repasarlas para las que siguen.",
  "site/src/talk_screen.Say.listeners: {count, plural, =0 {No listeners} one {# listener} other {# listeners}}": "{count, plural, =0 {Sin oyentes} one {# oyente} other {# oyentes}}",
  "site/src/talk_screen.Say.no_week: No week yet": "Todavía sin fecha",
  "site/src/talk_screen.Say.no_week_hint: Once the organizer gives this talk a week, its assumed ideas will be ranked here by who missed them.": "Cuando esta charla tenga fecha, acá van a aparecer las ideas que supone, ordenadas según cuántos se las perdieron.",
  "site/src/talk_screen.Say.nothing_listed: No ideas are listed.": "No hay ideas anotadas.",
  "site/src/talk_screen.Say.ranked: What needs a recap": "Qué hay que repasar",
  "site/src/talk_screen.Say.ranked_hint: The ideas that this talk assumes, with the most missed first.": "Las ideas que supone esta charla, empezando por las que más gente se perdió.",
  "site/src/talk_screen.Say.recaps: Recaps": "Repasa",
  "site/src/talk_screen.Say.summary: Summary": "Resumen",
  "site/src/talk_screen.Say.unexplained: Nobody has explained these yet": "Nadie las explicó todavía",
  "site/src/talk_screen.Say.unexplained_hint: No earlier talk explains them. They need a place in this talk, or a change to the order.": "Ninguna charla anterior las explica. Necesitan un lugar en esta charla, o un cambio de orden.",
  "site/src/talk_time.Say.available: Minutes available": "Minutos disponibles",
  "site/src/talk_time.Say.idea: Idea": "Idea",
  "site/src/talk_time.Say.length: Minutes": "Minutos",
  "site/src/talk_time.Say.length_of: Minutes for {idea}": "Minutos para {idea}",
  "site/src/talk_time.Say.no_ideas: This talk assumes nothing, and no earlier one explains anything.": "Esta charla no supone nada, y ninguna anterior explica nada.",
  "site/src/talk_time.Say.over: {count, plural, one {# minute} other {# minutes}} over": "{count, plural, one {# minuto} other {# minutos}} de más",
  "site/src/talk_time.Say.preferences: Lengths and rulings": "Duraciones y descartes",
  "site/src/talk_time.Say.rule_out: Rule out": "Descartar",
  "site/src/talk_time.Say.rule_out_idea: Rule out {idea}": "Descartar {idea}",
  "site/src/talk_time.Say.ruled_out: Ruled out of the suggestions: {ideas}": "Fuera de las sugerencias: {ideas}",
  "site/src/talk_time.Say.search: Find an idea": "Buscar una idea",
  "site/src/talk_time.Say.title: Time for recaps": "Tiempo para repasos",
  "site/src/talk_time.Say.used: {used} of {available, plural, one {# minute} other {# minutes}} used": "Usa {used} de {available, plural, one {# minuto} other {# minutos}}",
  "site/src/week_badges.Say.all_heard: No recap needed": "No necesita repaso",
  "site/src/week_badges.Say.recapped: {count, plural, one {# recap} other {# recaps}} included": "Incluye {count, plural, one {# repaso} other {# repasos}}",
  "site/src/week_badges.Say.to_recap: {count, plural, one {# idea needs} other {# ideas need}} a recap": "{count, plural, one {# idea} other {# ideas}} para repasar",
  "site/src/week_badges.Say.unexplained: {count, plural, one {# idea} other {# ideas}} unexplained": "{count, plural, one {# idea} other {# ideas}} sin explicar",
  "site/src/week_grid.Say.older: Show older weeks": "Mostrar semanas anteriores",
  "site/src/weeks_screen.Say.absences_stay: Away on {date}: {names}. Absences stay with their date, so anyone who will miss the new one has to mark it.": "Con falta el {date}: {names}. Las faltas quedan en su fecha, así que quien no pueda ir en la nueva tiene que marcarlo.",
  "site/src/weeks_screen.Say.add: Add": "Agregar",
  "site/src/weeks_screen.Say.change_date: Change date": "Cambiar fecha",
  "site/src/weeks_screen.Say.change_date_of: Change date of {date}": "Cambiar fecha del {date}",
  "site/src/weeks_screen.Say.correct: Correct": "Corregir",
  "site/src/weeks_screen.Say.correct_hint: To choose a talk that has another week, take it off the calendar first.": "Para elegir una charla que tiene otra fecha, primero sacala del calendario.",
  "site/src/weeks_screen.Say.correct_week: Correct {date}": "Corregir el {date}",
  "site/src/weeks_screen.Say.count: Number of weeks": "Cantidad de semanas",
  "site/src/weeks_screen.Say.first: First date": "Primera fecha",
  "site/src/weeks_screen.Say.lead: The dates on which the seminar meets. For a holiday or a strike, change a week’s date or remove it.": "Las fechas en que se reúne el seminario. Si hay feriado o paro, cambiá la fecha de esa semana o quitala.",
  "site/src/weeks_screen.Say.meets: Time and place": "Horario y lugar",
  "site/src/weeks_screen.Say.moved: That week is now on {date}.": "Esa semana pasó al {date}.",
  "site/src/weeks_screen.Say.name: Name": "Nombre",
  "site/src/weeks_screen.Say.new_date: New date": "Fecha nueva",
  "site/src/weeks_screen.Say.no_weeks: Add the term’s weeks to begin. If it has already started, add the past ones too.": "Para empezar, agregá las semanas del cuatrimestre. Si ya arrancó, agregá también las pasadas.",
  "site/src/weeks_screen.Say.not_organizer: Only an organizer can set the weeks.": "Solo quien organiza puede fijar las semanas.",
  "site/src/weeks_screen.Say.remove: Remove": "Quitar",
  "site/src/weeks_screen.Say.remove_question: Remove the week of {date}?": "¿Quitar la semana del {date}?",
  "site/src/weeks_screen.Say.remove_week: Remove {date}": "Quitar el {date}",
  "site/src/weeks_screen.Say.save: Save": "Guardar",
  "site/src/weeks_screen.Say.save_correction: Save correction": "Guardar la corrección",
  "site/src/weeks_screen.Say.save_date: Save date": "Guardar la fecha",
  "site/src/weeks_screen.Say.saved: The seminar’s details have been saved.": "Se guardaron los datos del seminario.",
  "site/src/weeks_screen.Say.seminar: The seminar": "El seminario",
  "site/src/weeks_screen.Say.talk_will_wait: “{title}” will go back to waiting for a week.": "“{title}” va a volver a esperar fecha.",
  "site/src/weeks_screen.Say.title: Weeks": "Semanas",
  "site/src/weeks_screen.Say.which_talk: Which talk was given?": "¿Qué charla se dio?",
  "site/src/welcome.Say.first_example: Prime ideal": "Ideal primo",
  "site/src/welcome.Say.pitch: Speakers list what their talks explain and assume. Everyone marks the weeks they’re away. Each speaker then sees what to go over again.": "Quienes exponen anotan qué explica y qué supone su charla. Cada integrante marca cuándo falta. Así, cada quien sabe qué conviene repasar.",
  "site/src/welcome.Say.second_example: Exact sequence": "Sucesión exacta",
  "site/src/welcome.Say.third_example: Local ring": "Anillo local",
  "document: What Needs a Recap": "Qué hay que repasar",
  "deps/extra/data_table/data_table.Say.table_ascending: {column}, ascending": "{column}, ascendente",
  "deps/extra/data_table/data_table.Say.table_blank: (blank)": "(vacío)",
  "deps/extra/data_table/data_table.Say.table_clear_filters: Clear filters": "Quitar los filtros",
  "deps/extra/data_table/data_table.Say.table_clear_selection: Clear selection": "Quitar la selección",
  "deps/extra/data_table/data_table.Say.table_columns: Columns": "Columnas",
  "deps/extra/data_table/data_table.Say.table_descending: {column}, descending": "{column}, descendente",
  "deps/extra/data_table/data_table.Say.table_filter: Filter by {column}": "Filtrar por {column}",
  "deps/extra/data_table/data_table.Say.table_filter_in_use: Filter by {column} ({count, number})": "Filtrar por {column} ({count, number})",
  "deps/extra/data_table/data_table.Say.table_loading: Loading…": "Cargando…",
  "deps/extra/data_table/data_table.Say.table_no: No": "No",
  "deps/extra/data_table/data_table.Say.table_no_matches: No results": "Sin resultados",
  "deps/extra/data_table/data_table.Say.table_no_matches_hint: Try other words, or fewer filters.": "Probá con otras palabras o con menos filtros.",
  "deps/extra/data_table/data_table.Say.table_no_rows: Nothing here yet": "Todavía no hay nada",
  "deps/extra/data_table/data_table.Say.table_number: {n, number}": "{n, number}",
  "deps/extra/data_table/data_table.Say.table_page_size: Rows per page": "Filas por página",
  "deps/extra/data_table/data_table.Say.table_reset: Reset": "Restablecer",
  "deps/extra/data_table/data_table.Say.table_resize: Resize {column}": "Cambiar el ancho de {column}",
  "deps/extra/data_table/data_table.Say.table_search: Search": "Buscar",
  "deps/extra/data_table/data_table.Say.table_select_all: Select all {total, number}": "Seleccionar las {total, number}",
  "deps/extra/data_table/data_table.Say.table_select_page: Select all rows shown": "Seleccionar todas las filas visibles",
  "deps/extra/data_table/data_table.Say.table_select_row: Select {row}": "Seleccionar {row}",
  "deps/extra/data_table/data_table.Say.table_selected: {count, number} of {total, number} selected": "{count, number} de {total, number} seleccionadas",
  "deps/extra/data_table/data_table.Say.table_showing: {first, number}–{last, number} of {total, number}": "{first, number}–{last, number} de {total, number}",
  "deps/extra/data_table/data_table.Say.table_sort: Sort by": "Ordenar por",
  "deps/extra/data_table/data_table.Say.table_sort_rank: {column}, sort {rank, number}": "{column}, criterio {rank, number}",
  "deps/extra/data_table/data_table.Say.table_unsorted: Default order": "Orden habitual",
  "deps/extra/data_table/data_table.Say.table_yes: Yes": "Sí",
  "deps/extra/sortable/sortable.Say.sortable_canceled: Canceled. {row} is back at {at} of {count} in {list}.": "Cancelado. {row} volvió al lugar {at} de {count} en {list}.",
  "deps/extra/sortable/sortable.Say.sortable_dropped: Dropped {row}, {at} of {count} in {list}.": "Soltaste {row} en el lugar {at} de {count} en {list}.",
  "deps/extra/sortable/sortable.Say.sortable_gone: {row} is no longer in {list}.": "{row} ya no está en {list}.",
  "deps/extra/sortable/sortable.Say.sortable_handle: Move {row}": "Mover {row}",
  "deps/extra/sortable/sortable.Say.sortable_lifted: Picked up {row}, {at} of {count} in {list}. The arrow keys move it, Space drops it, and Escape cancels.": "Levantaste {row}, {at} de {count} en {list}. Movela con las flechas, soltala con Espacio o cancelá con Escape.",
  "deps/extra/sortable/sortable.Say.sortable_moved: {row} is {at} of {count} in {list}.": "{row} está en el lugar {at} de {count} en {list}.",
  "text: (what you haven't saved will be lost)": "(se va a perder lo que no guardaste)",
  "text: A change made by the previous account may or may not have been saved.": "No se sabe si se guardó un cambio de la cuenta anterior.",
  "text: A change wasn't kept, because its item has been closed, replaced or removed.": "Un cambio no se conservó, porque su elemento se cerró, se reemplazó o se quitó.",
  "text: A password has to be 1 to 4,096 bytes.": "La contraseña tiene que tener entre 1 y 4.096 bytes.",
  "text: A recap takes from 1 to 30 whole minutes.": "Un repaso dura de 1 a 30 minutos enteros.",
  "text: A service that this site needs isn't available. Please try again.": "No está disponible un servicio que el sitio necesita. Probá de nuevo.",
  "text: A talk can only have one week.": "Una charla puede tener una sola fecha.",
  "text: A talk can't both explain and assume “{idea}”.": "Una charla no puede explicar y suponer “{idea}” a la vez.",
  "text: A talk keeps lengths and rulings for at most 100 ideas.": "Una charla guarda duraciones y descartes de hasta 100 ideas.",
  "text: Add from 1 to 52 weeks at a time.": "Agregá de 1 a 52 semanas por vez.",
  "text: Allow from 0 to 30 whole minutes for recaps.": "Reservá de 0 a 30 minutos enteros para repasos.",
  "text: Another tab is sending this.": "Otra pestaña está enviando esto.",
  "text: Cancel": "Cancelar",
  "text: Choose a date within two years of today.": "Elegí una fecha a menos de dos años de hoy.",
  "text: Choose one of the options.": "Elegí una de las opciones.",
  "text: Continue here": "Continuar acá",
  "text: Discard": "Descartar",
  "text: Discard all of your changes, including the ones that you've just made?": "¿Descartar todos tus cambios, incluso los que acabás de hacer?",
  "text: Discard them all": "Descartarlos todos",
  "text: Dismiss": "Cerrar",
  "text: Done": "Listo",
  "text: Enter a date.": "Ingresá una fecha.",
  "text: Enter a name of up to 100 characters.": "Ingresá un nombre de hasta 100 caracteres.",
  "text: Enter a title of up to 120 characters.": "Ingresá un título de hasta 120 caracteres.",
  "text: Enter a whole number.": "Ingresá un número entero.",
  "text: Enter the year in full.": "Ingresá el año completo.",
  "text: It was saved": "Se guardó",
  "text: It wasn't saved": "No se guardó",
  "text: It will keep trying.": "Va a seguir intentando.",
  "text: Keep it to 120 characters.": "Usá hasta 120 caracteres.",
  "text: Keep mine": "Dejar lo mío",
  "text: Keep the summary to 2,000 characters.": "El resumen puede tener hasta 2.000 caracteres.",
  "text: Keep them": "Conservarlos",
  "text: List at most 40 ideas.": "Anotá como mucho 40 ideas.",
  "text: Name each idea in up to 80 characters.": "Nombrá cada idea con hasta 80 caracteres.",
  "text: No matches": "Sin coincidencias",
  "text: Nothing was added, since you've ruled out “{idea}”.": "No se agregó nada, porque descartaste “{idea}”.",
  "text: Nothing was added, since your talk now explains “{idea}”.": "No se agregó nada, porque tu charla ahora explica “{idea}”.",
  "text: Nothing was added, since your talk would be {over} min over its time.": "No se agregó nada, porque tu charla se pasaría {over} min de su tiempo.",
  "text: Notifications": "Avisos",
  "text: OK": "Aceptar",
  "text: One of those talks has been deleted.": "Una de esas charlas se borró.",
  "text: Only an organizer can do that.": "Solo quien organiza puede hacer eso.",
  "text: Only its speaker can change a talk.": "Solo quien da una charla puede cambiarla.",
  "text: Part of it may have been done, so please check.": "Puede que se haya hecho una parte, así que revisalo.",
  "text: Part of this form may not have loaded. Continue anyway?": "Puede que parte del formulario no se haya cargado. ¿Seguir igual?",
  "text: Please sign in.": "Tenés que ingresar.",
  "text: Reload": "Recargar",
  "text: See it": "Verlo",
  "text: Sign in again first.": "Primero volvé a ingresar.",
  "text: Signing out. Please keep this page open while your changes are sent.": "Saliendo. Dejá la página abierta mientras se envían tus cambios.",
  "text: Some changes haven't been saved. Sign out anyway?": "Hay cambios sin guardar. ¿Salir igual?",
  "text: Some of what you typed was missed while the form was busy. Please check the form before you send it.": "Parte de lo que escribiste se perdió mientras el formulario estaba ocupado. Revisalo antes de enviarlo.",
  "text: Something that you sent earlier may not have been saved.": "Puede que algo que enviaste antes no se haya guardado.",
  "text: Something that you sent earlier wasn't saved.": "Algo que enviaste antes no se guardó.",
  "text: Something wasn't saved, because you were being signed in or out. Please try again.": "Algo no se guardó, porque estabas ingresando o saliendo. Probá de nuevo.",
  "text: Something went wrong.": "Algo salió mal.",
  "text: Suggestions": "Sugerencias",
  "text: That account has been disabled.": "Esa cuenta está dada de baja.",
  "text: That account needs a code to sign in, and this page can't take one.": "Esa cuenta necesita un código para ingresar, y esta página no lo admite.",
  "text: That changed just as you pressed it, so nothing was done. Please check it and press again.": "Eso cambió justo cuando lo apretaste, así que no se hizo nada. Revisalo y apretá de nuevo.",
  "text: That code is wrong or has expired.": "Ese código es incorrecto o venció.",
  "text: That could be two numbers. Write {whole} or {decimal}.": "Eso puede leerse de dos maneras. Escribí {whole} o {decimal}.",
  "text: That date already has a week.": "Esa fecha ya tiene una semana.",
  "text: That date has already passed.": "Esa fecha ya pasó.",
  "text: That didn't get through, and wasn't saved. Please try again.": "No llegó y no se guardó. Probá de nuevo.",
  "text: That didn't go through, because this has changed since you saw it. Please check it and try again.": "No se hizo, porque esto cambió desde que lo viste. Revisalo y probá de nuevo.",
  "text: That email address already has an account. If it's yours, sign in.": "Ese correo ya tiene una cuenta. Si es tuya, ingresá.",
  "text: That isn't a valid email address.": "Ese correo no es válido.",
  "text: That isn't a valid name or email address.": "Ese nombre o correo no es válido.",
  "text: That isn't your current password.": "Esa no es tu contraseña actual.",
  "text: That isn't your password.": "Esa no es tu contraseña.",
  "text: That name or email address already has an account.": "Ese nombre o correo ya tiene una cuenta.",
  "text: That name or email address already has an account. If it's yours, sign in.": "Ese nombre o correo ya tiene una cuenta. Si es tuya, ingresá.",
  "text: That password is too common.": "Esa contraseña es demasiado común.",
  "text: That talk has been deleted.": "Esa charla se borró.",
  "text: That was saved, but the server's reply was lost. Please reload the page.": "Se guardó, pero se perdió la respuesta del servidor. Recargá la página.",
  "text: That was saved, but this page couldn't be brought up to date. {reason}": "Se guardó, pero no se pudo actualizar la página. {reason}",
  "text: That was saved, but this page is out of date. Please reload it.": "Se guardó, pero la página está desactualizada. Recargala.",
  "text: That was the same as your earlier try, so it's been saved only once.": "Era igual a tu intento anterior, así que se guardó una sola vez.",
  "text: That wasn't saved, because the server can't be reached. Please try again.": "No se guardó, porque no hay conexión con el servidor. Probá de nuevo.",
  "text: That wasn't saved, because this has changed since you opened it. Please check it and try again.": "No se guardó, porque esto cambió desde que lo abriste. Revisalo y probá de nuevo.",
  "text: That week has already passed.": "Esa semana ya pasó.",
  "text: That week has been removed or moved.": "Esa semana se quitó o cambió de fecha.",
  "text: That week hasn't passed yet.": "Esa semana todavía no pasó.",
  "text: That week's talk has changed since you began. Cancel, and look at it again.": "La charla de esa semana cambió desde que empezaste. Cancelá y volvé a mirarla.",
  "text: The change that this page was checking on was saved after all.": "El cambio que se estaba verificando sí se guardó.",
  "text: The form that you sent before this page loaded was saved.": "Se guardó el formulario que enviaste antes de que se cargara esta página.",
  "text: The form was busy, so it didn't take what you typed: “{text}”": "El formulario estaba ocupado y no tomó lo que escribiste: “{text}”",
  "text: The form was busy, so your last press didn't count.": "El formulario estaba ocupado, así que tu último clic no contó.",
  "text: The order has to cover just the coming weeks.": "El orden tiene que abarcar justo las próximas semanas.",
  "text: The organizer hasn't let you in yet.": "Quien organiza todavía no te admitió.",
  "text: The password can't be the name that you sign in with.": "La contraseña no puede ser el nombre con el que ingresás.",
  "text: The password is too long. It can be at most {count} bytes.": "La contraseña es demasiado larga. Puede tener hasta {count} bytes.",
  "text: The password is too long. It can have at most {count} characters.": "La contraseña es demasiado larga. Puede tener hasta {count} caracteres.",
  "text: The password is too short. It needs at least {count} characters.": "La contraseña es demasiado corta. Necesita al menos {count} caracteres.",
  "text: The server can't be reached. Please try again.": "No hay conexión con el servidor. Probá de nuevo.",
  "text: The server didn't answer. Please try again.": "El servidor no respondió. Probá de nuevo.",
  "text: The server isn't answering, so your change may not have been saved. This page will keep checking.": "El servidor no responde, así que puede que tu cambio no se haya guardado. La página va a seguir verificando.",
  "text: The server refused that.": "El servidor lo rechazó.",
  "text: The server refused to sign you out, so you may still be signed in.": "El servidor no cerró tu sesión, así que puede seguir abierta.",
  "text: The weeks have changed since you began. Look at them again.": "Las semanas cambiaron desde que empezaste. Volvé a mirarlas.",
  "text: There have been too many attempts. Try again later.": "Hubo demasiados intentos. Probá más tarde.",
  "text: There have been too many tries. Please wait a while, and try again.": "Hubo demasiados intentos. Esperá un rato y probá de nuevo.",
  "text: There's nothing at this address.": "No hay nada en esta dirección.",
  "text: These couldn't be put back:": "Esto no se pudo recuperar:",
  "text: This browser is too old for this page, so parts of it may not work.": "Este navegador es muy viejo para esta página, así que puede que algo no funcione.",
  "text: This changed to “{text}” while you were editing.": "Esto cambió a “{text}” mientras editabas.",
  "text: This changed while you were editing.": "Esto cambió mientras editabas.",
  "text: This device can't store all of your changes, so keep this page open.": "Este dispositivo no puede guardar todos tus cambios, así que dejá la página abierta.",
  "text: This form hasn't finished loading. Please try again.": "El formulario no terminó de cargarse. Probá de nuevo.",
  "text: This is required.": "Este dato es obligatorio.",
  "text: This isn't valid.": "Esto no es válido.",
  "text: This link has been used or has expired.": "Este enlace ya se usó o venció.",
  "text: This may already have been saved. Please check once you have a connection, and then say which.": "Puede que esto ya se haya guardado. Fijate cuando tengas conexión y después indicá qué pasó.",
  "text: This may or may not have been saved. Please check.": "No se sabe si esto se guardó. Revisalo.",
  "text: This page changed as it loaded, so nothing was done. Please try again.": "La página cambió mientras cargaba, así que no se hizo nada. Probá de nuevo.",
  "text: This page changed before you could answer “{text}”": "La página cambió antes de que pudieras responder “{text}”",
  "text: This page couldn't be brought up to date. It will keep trying.": "No se pudo actualizar la página. Va a seguir intentando.",
  "text: This page did not load fully.": "La página no se cargó por completo.",
  "text: This page has changed, and your text may not have been saved. You had typed: “{text}”": "La página cambió, y puede que tu texto no se haya guardado. Habías escrito: “{text}”",
  "text: This page is finding out whether this was saved.": "La página está averiguando si esto se guardó.",
  "text: This page is out of date. Please reload it.": "La página está desactualizada. Recargala.",
  "text: This site can't send email yet.": "Este sitio todavía no puede enviar correos.",
  "text: This site has no room to save that. Please try again later.": "El sitio no tiene lugar para guardar eso. Probá más tarde.",
  "text: This talk has a week. Ask the organizer to take it off the calendar first.": "Esta charla tiene fecha. Primero pedile a quien organiza que la saque del calendario.",
  "text: This wasn't saved. Please send it again.": "Esto no se guardó. Envialo de nuevo.",
  "text: This wasn't sent, because what you sent before may have been saved.": "Esto no se envió, porque puede que lo que enviaste antes ya se haya guardado.",
  "text: This wasn't sent, because you've continued it in another tab.": "Esto no se envió, porque lo continuaste en otra pestaña.",
  "text: Those details don't match an account.": "Esos datos no corresponden a ninguna cuenta.",
  "text: Too many of your talks are waiting for a week. Delete one first.": "Tenés demasiadas charlas esperando fecha. Primero borrá alguna.",
  "text: Use theirs": "Usar lo otro",
  "text: Waiting for the server. Please keep this page open.": "Esperando al servidor. Dejá la página abierta.",
  "text: What you had typed here has been put back.": "Se recuperó lo que habías escrito acá.",
  "text: You don't have enough storage left for that.": "No te queda espacio suficiente para eso.",
  "text: You removed a row.": "Quitaste una fila.",
  "text: You sign in with your organization's account, so you can't add another way to sign in.": "Ingresás con la cuenta de tu institución, así que no podés agregar otra forma de ingresar.",
  "text: You typed this earlier, and it hasn't been saved.": "Escribiste esto antes y todavía no se guardó.",
  "text: You typed this in another tab, and it hasn't been saved.": "Escribiste esto en otra pestaña y todavía no se guardó.",
  "text: You typed {typed}, which this field would take for {value}.": "Escribiste {typed}, que este campo tomaría como {value}.",
  "text: You're signed in now. Please try again.": "Ya ingresaste. Probá de nuevo.",
  "text: You're signed out on this device. Waiting for the server.": "Saliste en este dispositivo. Esperando al servidor.",
  "text: You've already been invited. To choose a password, open the link in your invitation. If that's lost or has expired, ask to be invited again.": "Ya te invitaron. Para elegir una contraseña, abrí el enlace de la invitación. Si lo perdiste o venció, pedí que te inviten de nuevo.",
  "text: Your account has been created. Please sign in.": "Se creó tu cuenta. Ya podés ingresar.",
  "text: Your account may have been created. If you can't sign in, try again.": "Puede que tu cuenta se haya creado. Si no podés ingresar, probá de nuevo.",
  "text: Your earlier try may have been saved, so this one wasn't sent. Please check, and try again if you still need to.": "Puede que tu intento anterior se haya guardado, así que este no se envió. Revisalo y, si hace falta, probá de nuevo.",
  "text: Your earlier try was saved, so this one wasn't sent. Please check.": "Tu intento anterior se guardó, así que este no se envió. Revisalo.",
  "text: Your last change may not have been saved before you left. Please check.": "Puede que tu último cambio no se haya guardado antes de irte. Revisalo.",
  "text: Your last change wasn't saved before you left.": "Tu último cambio no se guardó antes de irte.",
  "text: Your talk already explains that idea.": "Tu charla ya explica esa idea.",
  "text: {reason} An earlier try may have been saved, so please check.": "{reason} Puede que se haya guardado un intento anterior, así que revisalo."
}
