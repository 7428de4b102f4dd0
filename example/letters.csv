name,text
Safer Streets,"I support the plan to close Mill Road. I have lived on [street] for years. [name]"
