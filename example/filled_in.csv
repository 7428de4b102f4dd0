ref,text
A01,"I support the plan to close Mill Road. I have lived on Oak Lane for years. Ann Webb"
A02,"I support the plan to close Mill Road. I have lived on Park Row for years."
A03,"I do not support the plan to close Mill Road. I have lived on Elm Street for years."
