name,email,department,title,manager,systems
Maya Okafor,maya@example.com,Engineering,Engineering Manager,,Email; Slack; GitHub; Jira
Priya Raman,priya@example.com,Engineering,Software Engineer,maya@example.com,Email; Slack; GitHub; Jira; Datadog; AWS Production
Tomás Herrera,tomas@example.com,Engineering,Software Engineer,maya@example.com,Email; Slack; GitHub; Jira; Datadog; AWS Production
Jonas Weber,jonas@example.com,Engineering,Software Engineer,maya@example.com,Email; Slack; GitHub; Jira; Salesforce
Aiko Tanaka,aiko@example.com,Engineering,Software Engineer,maya@example.com,Email; Slack; GitHub; Jira; Datadog
Ben Carter,ben@example.com,Engineering,Software Engineer,maya@example.com,Email; Slack; GitHub; Jira; Datadog
Chloe Martin,chloe@example.com,Engineering,Software Engineer,maya@example.com,Email; Slack; GitHub; Jira
Dmitri Volkov,dmitri@example.com,Engineering,Software Engineer,maya@example.com,Email; Slack; GitHub; Jira; Datadog
Elif Demir,elif@example.com,Engineering,Software Engineer,maya@example.com,Email; Slack; GitHub; Jira
Felix Braun,felix@example.com,Engineering,Software Engineer,maya@example.com,Email; Slack; GitHub; Jira; Datadog
Hana Kim,hana@example.com,Engineering,Software Engineer,maya@example.com,Email; Slack; GitHub; Jira; Datadog
Isaac Mensah,isaac@example.com,Engineering,Software Engineer,maya@example.com,Email; Slack; GitHub; Jira
Julia Costa,julia@example.com,Engineering,Software Engineer,maya@example.com,Email; Slack; GitHub; Jira; Datadog
Kofi Asante,kofi@example.com,Engineering,Site Reliability Engineer,maya@example.com,Email; Slack; GitHub; Jira; Datadog; AWS Production; PagerDuty
Lena Fischer,lena@example.com,Engineering,Site Reliability Engineer,maya@example.com,Email; Slack; GitHub; Jira; Datadog; AWS Production; PagerDuty
Mateo Rossi,mateo@example.com,Engineering,Site Reliability Engineer,maya@example.com,Email; Slack; GitHub; Jira; Datadog; AWS Production; PagerDuty
Nadia Haddad,nadia@example.com,Engineering,Site Reliability Engineer,maya@example.com,Email; Slack; GitHub; Jira; Datadog; AWS Production; PagerDuty
Oscar Lund,oscar@example.com,Engineering,Site Reliability Engineer,maya@example.com,Email; Slack; GitHub; Jira; Datadog; AWS Production; PagerDuty
Pia Sharma,pia@example.com,Engineering,Site Reliability Engineer,maya@example.com,Email; Slack; GitHub; Jira; Datadog; AWS Production; PagerDuty
Omar Farouk,omar@example.com,Sales,Sales Director,,Email; Slack; Salesforce; DocuSign
Dana Whitfield,dana@example.com,Sales,Account Executive,omar@example.com,Email; Slack; Salesforce; DocuSign; ADP Payroll
Quinn Murphy,quinn@example.com,Sales,Account Executive,omar@example.com,Email; Slack; Salesforce; DocuSign; Zendesk
Rosa Alvarez,rosa@example.com,Sales,Account Executive,omar@example.com,Email; Slack; Salesforce; DocuSign; Zendesk
Stefan Novak,stefan@example.com,Sales,Account Executive,omar@example.com,Email; Slack; Salesforce; DocuSign
Tara Singh,tara@example.com,Sales,Account Executive,omar@example.com,Email; Slack; Salesforce; DocuSign
Umar Bello,umar@example.com,Sales,Account Executive,omar@example.com,Email; Slack; Salesforce; DocuSign
Vera Petrova,vera@example.com,Sales,Account Executive,omar@example.com,Email; Slack; Salesforce; DocuSign
Will Turner,will@example.com,Sales,Account Executive,omar@example.com,Email; Slack; Salesforce; DocuSign
Ximena Soto,ximena@example.com,Sales,Account Executive,omar@example.com,Email; Slack; Salesforce; DocuSign
Grace Liu,grace@example.com,Support,Support Lead,,Email; Slack; Zendesk; Jira
Leo Moreau,leo@example.com,Support,Support Agent,grace@example.com,Email; Slack; Zendesk; Jira; Stripe Refunds
Yara Nasser,yara@example.com,Support,Support Agent,grace@example.com,Email; Slack; Zendesk; Jira
Zoe Adams,zoe@example.com,Support,Support Agent,grace@example.com,Email; Slack; Zendesk; Jira
Arjun Patel,arjun@example.com,Support,Support Agent,grace@example.com,Email; Slack; Zendesk; Jira
Bianca Ferri,bianca@example.com,Support,Support Agent,grace@example.com,Email; Slack; Zendesk; Jira
Caleb Young,caleb@example.com,Support,Support Agent,grace@example.com,Email; Slack; Zendesk; Jira
Dalia Cohen,dalia@example.com,Support,Support Agent,grace@example.com,Email; Slack; Zendesk; Jira
Henrik Olsen,henrik@example.com,Finance,Controller,,Email; Slack; NetSuite; Expensify; Bank Portal
Esther Boateng,esther@example.com,Finance,Accountant,henrik@example.com,Email; Slack; NetSuite; Expensify; Bank Portal
Farid Azizi,farid@example.com,Finance,Accountant,henrik@example.com,Email; Slack; NetSuite; Expensify; GitHub
Gemma Walsh,gemma@example.com,Finance,Accountant,henrik@example.com,Email; Slack; NetSuite; Expensify
Hugo Silva,hugo@example.com,Finance,Accountant,henrik@example.com,Email; Slack; NetSuite; Expensify
Irene Castillo,irene@example.com,Finance,Payroll Specialist,henrik@example.com,Email; Slack; NetSuite; Expensify; ADP Payroll
Kira Nielsen,kira@example.com,People,Recruiter,henrik@example.com,Email; Slack; Greenhouse
Luca Bianchi,luca@example.com,People,Recruiter,henrik@example.com,Email; Slack; Greenhouse
Sam Rivera,sam@example.com,IT,Security Analyst,,Email; Slack; Jira; Datadog
Alex Morgan,alex@example.com,IT,IT Administrator,sam@example.com,Email; Slack; Jira; Okta Admin
